// Lays the orbits on top of each other, and sums up each slice.
import ./median { is_median, median_of }
import ./orbits { SliceCount }
import ./smoothing {
  Smoothing, is_paired, distance, pool_window, window_by_sample, window_by_slice, window_so_far,
}
import ./units { Millidegrees }

part smoothing_proofs

// A sample that was kept, with the positions of its orbit and its slice.
pub data Placed { orbit: Size, slice: Size, temperature: Millidegrees }

// Only `smoothed` takes in other slices' samples, so it may be below `low` or above `high`.
pub data Summary {
  samples: Size,
  low: Millidegrees,
  median: Millidegrees,
  high: Millidegrees,
  smoothed: Millidegrees,
} where samples > 0 and low <= median <= high

// Returns a summary for each slice, or none for a slice that's empty.
pub fn fold(kept: [Placed], count: SliceCount, smoothing: Smoothing) -> List<Summary?> {
  require kept.all(one => one.slice < count)
  claim result.size == count

  // A slice is made from all of its own samples, and from nothing else.
  claim every slice in 0..count { describes(result[slice], temperatures_in(kept, slice)) }

  // No gap is filled in, and no sample is lost or counted twice.
  claim every slice in 0..count {
    (result[slice] is none) == kept.all(one => one.slice != slice)
  }

  claim result.sum(summary => summary?.samples else 0) == kept.size

  // A slice's smoothed median is that of all the samples in its window.
  claim every slice in 0..count {
    if result[slice] is some(found) {
      is_median(found.smoothed, window_by_sample(kept, slice, count, smoothing).sorted())
    }
  }

  claim every slice in 0..count {
    if smoothing == 1 { result[slice]?.smoothed == result[slice]?.median }
  }

  // A gap doesn't drag its neighbor toward the slice on the other side.
  claim every slice in 0..count {
    has_gap = result[(slice + 1) % count] is none or result[(slice + count - 1) % count] is none
    if smoothing == 3 and has_gap { result[slice]?.smoothed == result[slice]?.median }
  }

  // Smoothing makes up no temperature that's beyond those that were measured.
  claim every slice in 0..count {
    if result[slice] is some(found) {
      kept.any(one => one.temperature <= found.smoothed)
        and kept.any(one => one.temperature >= found.smoothed)
    }
  }

  var slices = List.filled(count, List<Millidegrees>())
  for at, placed in kept {
    invariant every slice in 0..count { slices[slice] == temperatures_in(kept[..at], slice) }

    invariant slices.sum(temperatures => temperatures.size) == at

    slices[placed.slice].push(placed.temperature)
  }

  proof windows_agree(kept, slices, smoothing)
  proof medians_are_within(kept, count, smoothing)
  List.filled_by(count, slice => summarize_at(slices, slice, smoothing))
}

fn summarize_at(slices: [List<Millidegrees>], slice: Int, smoothing: Smoothing) -> Summary? {
  proved require 0 <= slice < slices.size
  claim describes(result, slices[slice])
  claim if result is some(found) {
    is_median(found.smoothed, window_by_slice(slices, slice, smoothing).sorted())
  }

  claim if smoothing == 1 { result?.smoothed == result?.median }
  claim if smoothing == 3 and is_beside_gap(slices, slice) { result?.smoothed == result?.median }

  proof gap_leaves_alone(slices, slice)
  own = try summarize(slices[slice])
  if smoothing == 1 { return own }
  Summary { ..own, smoothed: median_of(pool_window(slices, slice, smoothing).sorted()) }
}

fn summarize(temperatures: [Millidegrees]) -> Summary? {
  claim describes(result, temperatures) and result?.smoothed == result?.median

  if temperatures.is_empty() { return none }
  sorted = temperatures.sorted()
  samples = sorted.size
  median = median_of(sorted)
  Summary { samples, low: sorted[0], median, high: sorted[samples - 1], smoothed: median }
}

// The rest states the rules for the claims, and shares nothing with the code above.

spec fn temperatures_in(kept: [Placed], slice: Int) -> [Millidegrees] {
  kept.filter(one => one.slice == slice).map(one => one.temperature)
}

spec fn describes(summary: Summary?, temperatures: [Millidegrees]) -> Bool {
  found = summary else return temperatures.size == 0
  found.samples == temperatures.size
    and temperatures.has(found.low)
    and temperatures.has(found.high)
    and temperatures.all(one => found.low <= one <= found.high)
    and 2 * temperatures.count(one => one < found.median) <= temperatures.size
    and 2 * temperatures.count(one => one > found.median) <= temperatures.size
    and is_median(found.median, temperatures.sorted())
}
