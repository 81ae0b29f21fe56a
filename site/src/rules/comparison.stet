// Compares a folded curve with a thermal model, which is a table by milliseconds after shadow
// entry.
import ./fold { Summary }
import ./lookup { Table }

pub type Degrees = Decimal(3)
pub type Tolerance = Degrees where 0 <= it <= 100

// A curve gets the first of these that applies.
pub table Verdict | label: Str {
  no_model        | "no model"
  no_data         | "no data"
  failed          | "fail"
  partial         | "partial"
  passed          | "pass"
}

// In thousandths of a degree. It's positive where the satellite is warmer than its model.
pub data Gap { at_ms: Int, amount: Int }

pub data Comparison { slices: Int, mean: Int, rms: Int, widest: Gap }

pub fn judge(
  curve: [Summary?],
  model: read Table?,
  period: Int,
  tolerance: Tolerance,
) -> (Comparison?, Verdict) {
  known = model else return (none, :no_model)
  found = compare(curve, known, period) else return (none, :no_data)
  if found.widest.amount.abs() > tolerance.units { return (found, :failed) }
  (found, if found.slices < curve.size { :partial } else { :passed })
}

// Each median is compared with the model at the middle of its slice. A slice that's empty, or that
// the model doesn't reach, takes no part.
pub fn compare(curve: [Summary?], model: Table, period: Int) -> Comparison? {
  var gaps = List<Gap>()
  for slice, summary in curve {
    at_ms = (2 * slice + 1) * period / (2 * curve.size)
    measured = summary else continue
    predicted = model.temperature_at(at_ms) else continue
    gaps.push(Gap { at_ms, amount: measured.median - predicted })
  }

  widest = try gaps.max_by(gap => gap.amount.abs())
  Comparison {
    slices: gaps.size,
    mean: nearest(gaps.sum(gap => gap.amount), gaps.size),
    rms: nearest_root(gaps.sum(gap => gap.amount * gap.amount), gaps.size),
    widest,
  }
}

// The whole number that's nearest to total / count. A half goes away from zero.
fn nearest(total: Int, count: Int) -> Int {
  require count > 0

  size = (2 * total.abs() + count) / (2 * count)
  if total < 0 { -size } else { size }
}

// The same for its square root. Twice the root, rounded down, is odd just from each half upward.
fn nearest_root(total: Int, count: Int) -> Int {
  require total >= 0 and count > 0

  ((4 * total / count).isqrt() + 1) / 2
}
