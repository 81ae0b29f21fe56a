// Finds the samples that a smoothed median is taken over, which are its slice's window.
import ./fold { Placed }
import ./units { Millidegrees }

// How many slices a smoothed median is taken over. With 1, it's just the median.
pub type Smoothing = Int where 1 <= it <= 15 and it % 2 == 1

// The samples of the slices that are centered on this one, going round the orbit at most once.
// One that's opposite an empty slice is left out, or it would pull the median to its own side.
pub fn pool_window(
  slices: [List<Millidegrees>],
  center: Int,
  smoothing: Smoothing,
) -> List<Millidegrees> {
  proved require 0 <= center < slices.size
  claim result == window_by_slice(slices, center, smoothing)

  width = min(smoothing, slices.size)
  first = center - width / 2
  var pooled = List<Millidegrees>()
  for step in 0..width {
    invariant pooled == window_so_far(slices, center, first, step)

    at = (first + step).floor_mod(slices.size)
    opposite = (2 * center - at).floor_mod(slices.size)
    if not slices[opposite].is_empty() { pooled.extend(slices[at]) }
  }

  pooled
}

// The rest is for the claims, which describe a window in two ways. They have the same temperatures
// in different orders, as smoothing_proofs.stet shows.

// This is the rule. It asks of each kept sample whether it's near enough, and has a pair.
pub spec fn window_by_sample(
  kept: [Placed],
  slice: Int,
  count: Int,
  smoothing: Int,
) -> [Millidegrees] {
  kept
    .filter(one => {
      2 * distance(one.slice, slice, count) < smoothing and is_paired(kept, one.slice, slice, count)
    })
    .map(one => one.temperature)
}

// There are samples in the slice that's as far from the center on its other side.
pub spec fn is_paired(kept: [Placed], slice: Int, center: Int, count: Int) -> Bool {
  opposite = 2 * center - slice
  kept.any(one => one.slice == opposite or (one.slice - opposite).abs() == count)
}

// It's the shorter way round the orbit.
pub spec fn distance(a: Int, b: Int, count: Int) -> Int {
  min((a - b).abs(), count - (a - b).abs())
}

// This is the order that `pool_window` gives, which joins whole slices.
pub spec fn window_by_slice(
  slices: [List<Millidegrees>],
  center: Int,
  smoothing: Int,
) -> [Millidegrees] {
  width = min(smoothing, slices.size)
  window_so_far(slices, center, center - width / 2, width)
}

// The same after only `steps` slices, from `first`, which may be before the orbit's start.
pub spec fn window_so_far(
  slices: [List<Millidegrees>],
  center: Int,
  first: Int,
  steps: Int,
) -> [Millidegrees] {
  claim if 0 <= center < slices.size and first <= center < first + steps {
    result.size >= slices[center].size
  }

  if steps <= 0 or slices.is_empty() { return [] }
  before = window_so_far(slices, center, first, steps - 1)
  last = (first + steps - 1).floor_mod(slices.size)
  if slices[(2 * center - last).floor_mod(slices.size)].is_empty() { return before }
  before + slices[last]
}
