// Lays the orbits on top of each other, and sums up each slice.
import ./orbits { SliceCount }
import ./units { Millidegrees }

// How many slices a smoothed median is taken over. With 1, it's just the median.
pub type Smoothing = Int where 1 <= it <= 15 and it % 2 == 1

// A sample that was kept, with the positions of its orbit and its slice.
pub data Placed { orbit: Size, slice: Size, temperature: Millidegrees }

// Only `smoothed` takes in other slices' samples, so it may be below `low` or above `high`.
pub data Summary {
  samples: Size,
  low: Millidegrees,
  median: Millidegrees,
  high: Millidegrees,
  smoothed: Millidegrees,
} where samples > 0 and low <= median <= high

// Returns a summary for each slice, or none for a slice that's empty.
pub fn fold(kept: [Placed], count: SliceCount, smoothing: Smoothing) -> List<Summary?> {
  require kept.all(one => one.slice < count)
  claim result.size == count

  // A slice is made from all of its own samples, and from nothing else.
  claim every slice in 0..count { describes(result[slice], temperatures_in(kept, slice)) }

  // Its smoothed median is that of all the samples in the slices around it, each taken once, but
  // for those that are opposite an empty one.
  claim every slice in 0..count {
    if result[slice] is some(found) {
      is_median(found.smoothed, temperatures_near(kept, slice, count, smoothing).sorted())
    }
  }

  claim every slice in 0..count {
    if smoothing == 1 { result[slice]?.smoothed == result[slice]?.median }
  }

  // A gap doesn't drag its neighbor toward the slice on the other side.
  claim every slice in 0..count {
    has_gap = result[(slice + 1) % count] is none or result[(slice + count - 1) % count] is none
    if smoothing == 3 and has_gap { result[slice]?.smoothed == result[slice]?.median }
  }

  // Smoothing makes up no temperature that's beyond those that were measured.
  claim every slice in 0..count {
    if result[slice] is some(found) {
      kept.any(one => one.temperature <= found.smoothed)
        and kept.any(one => one.temperature >= found.smoothed)
    }
  }

  // No gap is filled in, and no sample is lost or counted twice.
  claim every slice in 0..count {
    (result[slice] is none) == kept.all(one => one.slice != slice)
  }

  claim result.sum(summary => summary?.samples else 0) == kept.size

  var slices = List.filled(count, List<Millidegrees>())
  for at, placed in kept {
    invariant every slice in 0..count { slices[slice] == temperatures_in(kept[..at], slice) }

    invariant slices.sum(temperatures => temperatures.size) == at

    slices[placed.slice].push(placed.temperature)
  }

  prove every slice in 0..count {
    around(slices, slice, smoothing).size <= kept.size
      and identical(
        around(slices, slice, smoothing).sorted(),
        temperatures_near(kept, slice, count, smoothing).sorted(),
      )
  } by {
    pools_near(kept, slices, slice, smoothing)
  }

  curve = List.filled_by(count, slice => summarize_at(slices, slice, smoothing))
  prove every slice in 0..count {
    if curve[slice] is some(found) {
      kept.any(one => one.temperature <= found.smoothed)
        and kept.any(one => one.temperature >= found.smoothed)
    }
  } by {
    if curve[slice] is some(found) {
      median_is_within(kept, slice, count, smoothing, found.smoothed)
    }
  }

  curve
}

// Smoothing changes none of a slice's other figures.
pub proof fn smoothing_keeps_figures(kept: [Placed], count: SliceCount, smoothing: Smoothing) {
  require kept.all(one => one.slice < count)
  claim every slice in 0..count {
    (smooth, plain) = (fold(kept, count, smoothing)[slice], fold(kept, count, 1)[slice])
    smooth?.samples == plain?.samples
      and smooth?.low == plain?.low
      and smooth?.median == plain?.median
      and smooth?.high == plain?.high
  }
}

fn summarize_at(slices: [List<Millidegrees>], slice: Int, smoothing: Smoothing) -> Summary? {
  proved require 0 <= slice < slices.size
  claim describes(result, slices[slice])
  claim if result is some(found) {
    is_median(found.smoothed, around(slices, slice, smoothing).sorted())
  }

  claim if smoothing == 1 { result?.smoothed == result?.median }
  claim if smoothing == 3 and is_beside_gap(slices, slice) { result?.smoothed == result?.median }

  proof gap_leaves_alone(slices, slice)
  own = try summarize(slices[slice])
  if smoothing == 1 { return own }
  Summary { ..own, smoothed: median_of(pool(slices, slice, smoothing).sorted()) }
}

// The samples of the slices that are centered on this one, going round the orbit at most once.
// One that's opposite an empty slice is left out, or it would pull the median to its own side.
fn pool(slices: [List<Millidegrees>], center: Int, smoothing: Smoothing) -> List<Millidegrees> {
  proved require 0 <= center < slices.size
  claim result == around(slices, center, smoothing)

  width = min(smoothing, slices.size)
  first = center - width / 2
  var pooled = List<Millidegrees>()
  for step in 0..width {
    invariant pooled == gathered(slices, center, first, step)

    at = (first + step).floor_mod(slices.size)
    opposite = (2 * center - at).floor_mod(slices.size)
    if not slices[opposite].is_empty() { pooled.extend(slices[at]) }
  }

  pooled
}

spec fn temperatures_in(kept: [Placed], slice: Int) -> [Millidegrees] {
  kept.filter(one => one.slice == slice).map(one => one.temperature)
}

spec fn temperatures_near(
  kept: [Placed],
  slice: Int,
  count: Int,
  smoothing: Int,
) -> [Millidegrees] {
  kept
    .filter(one => {
      2 * distance(one.slice, slice, count) < smoothing and is_paired(kept, one.slice, slice, count)
    })
    .map(one => one.temperature)
}

// There are samples in the slice that's as far from the center on its other side.
spec fn is_paired(kept: [Placed], slice: Int, center: Int, count: Int) -> Bool {
  opposite = 2 * center - slice
  kept.any(one => one.slice == opposite or (one.slice - opposite).abs() == count)
}

// It's the shorter way round the orbit.
spec fn distance(a: Int, b: Int, count: Int) -> Int { min((a - b).abs(), count - (a - b).abs()) }

spec fn describes(summary: Summary?, temperatures: [Millidegrees]) -> Bool {
  found = summary else return temperatures.size == 0
  found.samples == temperatures.size
    and temperatures.has(found.low)
    and temperatures.has(found.high)
    and temperatures.all(one => found.low <= one <= found.high)
    and 2 * temperatures.count(one => one < found.median) <= temperatures.size
    and 2 * temperatures.count(one => one > found.median) <= temperatures.size
    and is_median(found.median, temperatures.sorted())
}

// The median of an even number is halfway between the middle two, with a half rounded up.
spec fn is_median(median: Int, rising: [Millidegrees]) -> Bool {
  half = rising.size / 2
  if rising.size % 2 == 1 { return median == rising[half] }
  half > 0 and 0 <= 2 * median - (rising[half - 1] + rising[half]) <= 1
}

fn summarize(temperatures: [Millidegrees]) -> Summary? {
  claim describes(result, temperatures) and result?.smoothed == result?.median

  if temperatures.is_empty() { return none }
  sorted = temperatures.sorted()
  samples = sorted.size
  median = median_of(sorted)
  Summary { samples, low: sorted[0], median, high: sorted[samples - 1], smoothed: median }
}

fn median_of(rising: [Millidegrees]) -> Millidegrees {
  require rising.size > 0
  claim is_median(result, rising)

  (rising[(rising.size - 1) / 2] + rising[rising.size / 2] + 1).floor_div(2)
}

// The rest is proof. `pool` joins whole slices, and the claim picks out single samples, so the two
// have the same temperatures in different orders.

spec fn around(slices: [List<Millidegrees>], center: Int, smoothing: Int) -> [Millidegrees] {
  width = min(smoothing, slices.size)
  gathered(slices, center, center - width / 2, width)
}

// The paired samples of `steps` slices in a row, from `first`, which may be before the orbit's
// start.
spec fn gathered(
  slices: [List<Millidegrees>],
  center: Int,
  first: Int,
  steps: Int,
) -> [Millidegrees] {
  claim if 0 <= center < slices.size and first <= center < first + steps {
    result.size >= slices[center].size
  }

  if steps <= 0 or slices.is_empty() { return [] }
  before = gathered(slices, center, first, steps - 1)
  last = (first + steps - 1).floor_mod(slices.size)
  if slices[(2 * center - last).floor_mod(slices.size)].is_empty() { return before }
  before + slices[last]
}

spec fn is_among(slice: Int, first: Int, steps: Int, count: Int) -> Bool {
  first <= slice < first + steps
    or first <= slice - count < first + steps
    or first <= slice + count < first + steps
}

spec fn count_gathered(
  kept: [Placed],
  center: Int,
  first: Int,
  steps: Int,
  count: Int,
  wanted: Int,
) -> Int {
  kept.count(one => {
    is_among(one.slice, first, steps, count)
      and is_paired(kept, one.slice, center, count)
      and one.temperature == wanted
  })
}

proof fn gathers(
  kept: [Placed],
  slices: [List<Millidegrees>],
  center: Int,
  first: Int,
  steps: Int,
  wanted: Millidegrees,
) {
  require kept.all(one => one.slice < slices.size)
  require every slice in 0..slices.size { slices[slice] == temperatures_in(kept, slice) }
  require 0 <= center < slices.size
  require 0 <= steps <= slices.size and -slices.size <= first < slices.size
  claim gathered(slices, center, first, steps).count_of(wanted)
    == count_gathered(kept, center, first, steps, slices.size, wanted)

  if steps > 0 {
    gathers(kept, slices, center, first, steps - 1, wanted)
    at = first + steps - 1
    last = at.floor_mod(slices.size)
    prove last
      == if at < 0 { at + slices.size } else if at < slices.size { at } else { at - slices.size }
    prove temperatures_in(kept, last).count_of(wanted)
      == kept.count(one => one.slice == last and one.temperature == wanted)
    has_pair = is_paired(kept, last, center, slices.size)
    across = 2 * center - last
    opposite = across.floor_mod(slices.size)
    prove opposite == across or (opposite - across).abs() == slices.size
    prove has_pair == kept.any(one => one.slice == opposite)
    prove has_pair != slices[opposite].is_empty()
    before = count_gathered(kept, center, first, steps - 1, slices.size, wanted)
    if has_pair {
      prove count_gathered(kept, center, first, steps, slices.size, wanted)
        == before + kept.count(one => one.slice == last and one.temperature == wanted)
    } else {
      prove count_gathered(kept, center, first, steps, slices.size, wanted) == before
    }
  }
}

proof fn pools_near(
  kept: [Placed],
  slices: [List<Millidegrees>],
  center: Int,
  smoothing: Smoothing,
) {
  require kept.all(one => one.slice < slices.size) and 0 <= center < slices.size
  require every slice in 0..slices.size { slices[slice] == temperatures_in(kept, slice) }
  claim around(slices, center, smoothing).size <= kept.size
  claim identical(
    around(slices, center, smoothing).sorted(),
    temperatures_near(kept, center, slices.size, smoothing).sorted(),
  )

  width = min(smoothing, slices.size)
  first = center - width / 2
  pooled = around(slices, center, smoothing)
  near = temperatures_near(kept, center, slices.size, smoothing)
  prove every slice in 0..slices.size {
    is_among(slice, first, width, slices.size)
      == (2 * distance(slice, center, slices.size) < smoothing)
  }

  prove every wanted: Millidegrees { pooled.count_of(wanted) == near.count_of(wanted) } by {
    gathers(kept, slices, center, first, width, wanted)
    prove near.count_of(wanted) == count_gathered(kept, center, first, width, slices.size, wanted)
  }

  prove is_permutation(pooled, near)
  prove is_permutation(pooled.sorted(), near.sorted())
  permutation_sorted(pooled.sorted(), near.sorted(), (a, b) => a < b)
}

spec fn is_beside_gap(slices: [List<Millidegrees>], slice: Int) -> Bool {
  0 <= slice < slices.size
    and (slices[(slice + 1) % slices.size].is_empty()
      or slices[(slice + slices.size - 1) % slices.size].is_empty())
}

proof fn gap_leaves_alone(slices: [List<Millidegrees>], slice: Int) {
  require 0 <= slice < slices.size
  claim if is_beside_gap(slices, slice) { around(slices, slice, 3) == slices[slice] }

  count = slices.size
  (before, after) =
    (if slice == 0 { count - 1 } else { slice - 1 }, if slice == count - 1 { 0 } else { slice + 1 })
  prove (slice + 1) % count == after and (slice + count - 1) % count == before
  prove (slice - 1).floor_mod(count) == before and (slice + 1).floor_mod(count) == after
  prove slice.floor_mod(count) == slice
}

proof fn median_is_within(kept: [Placed], slice: Int, count: Int, smoothing: Int, median: Int) {
  require is_median(median, temperatures_near(kept, slice, count, smoothing).sorted())
  claim kept.any(one => one.temperature <= median) and kept.any(one => one.temperature >= median)
}
