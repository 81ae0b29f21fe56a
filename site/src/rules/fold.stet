// Lays the orbits on top of each other, and sums up each slice.
import ./orbits { SliceCount }
import ./units { Millidegrees }

// How many slices a smoothed median is taken over. With 1, it's just the median.
pub type Smoothing = Int where 1 <= it <= 15 and it % 2 == 1

// A sample that was kept, with the positions of its orbit and its slice.
pub data Placed { orbit: Size, slice: Size, temperature: Millidegrees }

// Only `smoothed` takes in other slices' samples, so it may be below `low` or above `high`.
pub data Summary {
  samples: Size,
  low: Millidegrees,
  median: Millidegrees,
  high: Millidegrees,
  smoothed: Millidegrees,
} where samples > 0 and low <= median <= high

// Returns a summary for each slice, or none for a slice that's empty.
pub fn fold(kept: [Placed], count: SliceCount, smoothing: Smoothing) -> List<Summary?> {
  require kept.all(one => one.slice < count)
  claim result.size == count

  // A slice is made from all of its own samples, and from nothing else.
  claim every slice in 0..count { describes(result[slice], temperatures_in(kept, slice)) }

  // No gap is filled in, and no sample is lost or counted twice.
  claim every slice in 0..count {
    (result[slice] is none) == kept.all(one => one.slice != slice)
  }

  claim result.sum(summary => summary?.samples else 0) == kept.size

  var slices = List.filled(count, List<Millidegrees>())
  for at, placed in kept {
    invariant every slice in 0..count { slices[slice] == temperatures_in(kept[..at], slice) }

    invariant slices.sum(temperatures => temperatures.size) == at

    slices[placed.slice].push(placed.temperature)
  }

  List.filled_by(count, slice => {
    own = try summarize(slices[slice])
    if smoothing == 1 { return own }
    Summary { ..own, smoothed: median_of(pool(slices, slice, smoothing).sorted()) }
  })
}

// The samples of the slices that are centered on this one, going round the orbit at most once.
fn pool(slices: [List<Millidegrees>], center: Int, smoothing: Smoothing) -> List<Millidegrees> {
  var pooled = List<Millidegrees>()
  for step in 0..min(smoothing, slices.size) {
    pooled.extend(slices[(center - smoothing / 2 + step).floor_mod(slices.size)])
  }

  pooled
}

spec fn temperatures_in(kept: [Placed], slice: Int) -> [Millidegrees] {
  kept.filter(one => one.slice == slice).map(one => one.temperature)
}

spec fn describes(summary: Summary?, temperatures: [Millidegrees]) -> Bool {
  found = summary else return temperatures.size == 0
  found.samples == temperatures.size
    and temperatures.has(found.low)
    and temperatures.has(found.high)
    and temperatures.all(one => found.low <= one <= found.high)
    and 2 * temperatures.count(one => one < found.median) <= temperatures.size
    and 2 * temperatures.count(one => one > found.median) <= temperatures.size
    and is_median(found.median, temperatures.sorted())
}

// The median of an even number is halfway between the middle two, with a half rounded up.
spec fn is_median(median: Int, rising: [Millidegrees]) -> Bool {
  half = rising.size / 2
  if rising.size % 2 == 1 { return median == rising[half] }
  half > 0 and 0 <= 2 * median - (rising[half - 1] + rising[half]) <= 1
}

fn summarize(temperatures: [Millidegrees]) -> Summary? {
  claim describes(result, temperatures)

  if temperatures.is_empty() { return none }
  sorted = temperatures.sorted()
  samples = sorted.size
  median = median_of(sorted)
  Summary { samples, low: sorted[0], median, high: sorted[samples - 1], smoothed: median }
}

fn median_of(rising: [Millidegrees]) -> Millidegrees {
  (rising[(rising.size - 1) / 2] + rising[rising.size / 2] + 1).floor_div(2)
}
