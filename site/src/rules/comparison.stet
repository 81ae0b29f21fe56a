// Compares a folded curve with a thermal model, which is a table by milliseconds after shadow
// entry.
import ./fold { Summary }
import ./lookup { Table }
import ./units { Celsius }

pub type Tolerance = Celsius where 0 <= it <= 100

// A curve gets the first of these that applies.
pub table Verdict | label: Str {
  no_model        | "no model"
  no_data         | "no data"
  failed          | "fail"
  partial         | "partial"
  passed          | "pass"
}

// In thousandths of a degree. It's positive where the satellite is warmer than its model.
pub data Difference { at_ms: Int, amount: Int }

pub data Comparison { slices: Int, mean: Int, rms: Int, worst: Difference }

pub fn judge(
  curve: [Summary?],
  model: read Table?,
  period: Int,
  tolerance: Tolerance,
) -> (Comparison?, Verdict) {
  claim (result.1 is :no_model) == (model is none)
  claim if model is some(given) {
    result.1 == deserved(curve, given, period, tolerance.units)
      and result.0 == compare(curve, given, period)
  }

  // Nothing passes with a slice that's empty, beyond the ends of its model, or out of tolerance.
  claim if result.1 is :passed {
    model is some(given) and every slice, summary in curve {
      at_ms = middle_of(slice, curve.size, period)
      summary is some(measured)
        and given.points.any(point => point.input <= at_ms)
        and given.points.any(point => point.input >= at_ms)
        and given.temperature_at(at_ms) is some(predicted)
        and -tolerance.units <= measured.smoothed - predicted <= tolerance.units
    }
  }

  known = model else return (none, :no_model)
  found = compare(curve, known, period) else return (none, :no_data)
  if found.worst.amount.abs() > tolerance.units { return (found, :failed) }
  (found, if found.slices < curve.size { :partial } else { :passed })
}

spec fn deserved(curve: [Summary?], model: Table, period: Int, tolerance: Int) -> Verdict {
  if every slice in 0..curve.size { difference_at(curve, slice, model, period) is none } {
    return :no_data
  }

  is_over = any slice in 0..curve.size {
    difference_at(curve, slice, model, period) is some(one) and one.amount.abs() > tolerance
  }

  if is_over { return :failed }
  if any slice in 0..curve.size { difference_at(curve, slice, model, period) is none } {
    return :partial
  }

  :passed
}

// Each smoothed median, which is the median while smoothing is off, is compared with the model at
// the middle of its slice. A slice that's empty, or that the model doesn't reach, takes no part.
fn difference_at(curve: [Summary?], slice: Int, model: Table, period: Int) -> Difference? {
  require 0 <= slice < curve.size

  at_ms = middle_of(slice, curve.size, period)
  measured = try curve[slice]
  predicted = try model.temperature_at(at_ms)
  Difference { at_ms, amount: measured.smoothed - predicted }
}

// It's cut to the millisecond.
fn middle_of(slice: Int, count: Int, period: Int) -> Int {
  require 0 <= slice < count
  claim if period >= 0 {
    0 <= (2 * slice + 1) * period - 2 * count * result < 2 * count
  }

  (2 * slice + 1) * period / (2 * count)
}

fn differences_in(curve: [Summary?], model: Table, period: Int) -> List<Difference> {
  claim every one: Difference {
    result.has(one)
      == any slice in 0..curve.size { difference_at(curve, slice, model, period) == one }
  }

  claim (result.size < curve.size)
    == any slice in 0..curve.size { difference_at(curve, slice, model, period) is none }

  var differences = List<Difference>()
  for slice in 0..curve.size {
    if difference_at(curve, slice, model, period) is some(one) { differences.push(one) }
  }

  differences
}

pub fn compare(curve: [Summary?], model: Table, period: Int) -> Comparison? {
  spec compared = differences_in(curve, model, period)
  claim (result is none) == compared.is_empty()
  claim if result is some(found) {
    found.slices == compared.size
      and compared.has(found.worst)
      and compared.all(one => one.amount.abs() <= found.worst.amount.abs())
  }

  differences = differences_in(curve, model, period)
  worst = try differences.max_by(one => one.amount.abs())
  Comparison {
    slices: differences.size,
    mean: nearest(differences.sum(one => one.amount), differences.size),
    rms: nearest_root(differences.sum(one => one.amount * one.amount), differences.size),
    worst,
  }
}

// The whole number that's nearest to total / count. A half goes away from zero.
fn nearest(total: Int, count: Int) -> Int {
  require count > 0
  claim if total >= 0 {
    -count < 2 * (result * count - total) <= count
  } else {
    -count <= 2 * (result * count - total) < count
  }

  size = (2 * total.abs() + count) / (2 * count)
  if total < 0 { -size } else { size }
}

// The same for its square root. Twice the root, rounded down, is odd just from each half upward.
fn nearest_root(total: Int, count: Int) -> Int {
  require total >= 0 and count > 0
  claim result >= 0 and 4 * total < (2 * result + 1) * (2 * result + 1) * count
  claim result == 0 or (2 * result - 1) * (2 * result - 1) * count <= 4 * total

  ((4 * total / count).isqrt() + 1) / 2
}
