// The proofs of what the fold claims about smoothing. None of this runs.
part of fold

// Smoothing changes none of a slice's other figures.
pub proof fn smoothing_keeps_figures(kept: [Placed], count: SliceCount, smoothing: Smoothing) {
  require kept.all(one => one.slice < count)
  claim every slice in 0..count {
    (smooth, plain) = (fold(kept, count, smoothing)[slice], fold(kept, count, 1)[slice])
    smooth?.samples == plain?.samples
      and smooth?.low == plain?.low
      and smooth?.median == plain?.median
      and smooth?.high == plain?.high
  }
}

spec fn is_among(slice: Int, first: Int, steps: Int, count: Int) -> Bool {
  first <= slice < first + steps
    or first <= slice - count < first + steps
    or first <= slice + count < first + steps
}

spec fn count_so_far(
  kept: [Placed],
  center: Int,
  first: Int,
  steps: Int,
  count: Int,
  wanted: Int,
) -> Int {
  kept.count(one => {
    is_among(one.slice, first, steps, count)
      and is_paired(kept, one.slice, center, count)
      and one.temperature == wanted
  })
}

proof fn counts_agree(
  kept: [Placed],
  slices: [List<Millidegrees>],
  center: Int,
  first: Int,
  steps: Int,
  wanted: Millidegrees,
) {
  require kept.all(one => one.slice < slices.size)
  require every slice in 0..slices.size { slices[slice] == temperatures_in(kept, slice) }
  require 0 <= center < slices.size
  require 0 <= steps <= slices.size and -slices.size <= first < slices.size
  claim window_so_far(slices, center, first, steps).count_of(wanted)
    == count_so_far(kept, center, first, steps, slices.size, wanted)

  if steps > 0 {
    counts_agree(kept, slices, center, first, steps - 1, wanted)
    at = first + steps - 1
    last = at.floor_mod(slices.size)
    prove last
      == if at < 0 { at + slices.size } else if at < slices.size { at } else { at - slices.size }
    prove temperatures_in(kept, last).count_of(wanted)
      == kept.count(one => one.slice == last and one.temperature == wanted)
    has_pair = is_paired(kept, last, center, slices.size)
    across = 2 * center - last
    opposite = across.floor_mod(slices.size)
    prove opposite == across or (opposite - across).abs() == slices.size
    prove has_pair == kept.any(one => one.slice == opposite)
    prove has_pair != slices[opposite].is_empty()
    before = count_so_far(kept, center, first, steps - 1, slices.size, wanted)
    if has_pair {
      prove count_so_far(kept, center, first, steps, slices.size, wanted)
        == before + kept.count(one => one.slice == last and one.temperature == wanted)
    } else {
      prove count_so_far(kept, center, first, steps, slices.size, wanted) == before
    }
  }
}

proof fn windows_agree(kept: [Placed], slices: [List<Millidegrees>], smoothing: Smoothing) {
  require kept.all(one => one.slice < slices.size)
  require every slice in 0..slices.size { slices[slice] == temperatures_in(kept, slice) }
  claim every slice in 0..slices.size {
    window_by_slice(slices, slice, smoothing).size <= kept.size
      and identical(
        window_by_slice(slices, slice, smoothing).sorted(),
        window_by_sample(kept, slice, slices.size, smoothing).sorted(),
      )
  }

  prove every slice in 0..slices.size {
    window_by_slice(slices, slice, smoothing).size <= kept.size
      and identical(
        window_by_slice(slices, slice, smoothing).sorted(),
        window_by_sample(kept, slice, slices.size, smoothing).sorted(),
      )
  } by {
    windows_agree_at(kept, slices, slice, smoothing)
  }
}

proof fn windows_agree_at(
  kept: [Placed],
  slices: [List<Millidegrees>],
  center: Int,
  smoothing: Smoothing,
) {
  require kept.all(one => one.slice < slices.size) and 0 <= center < slices.size
  require every slice in 0..slices.size { slices[slice] == temperatures_in(kept, slice) }
  claim window_by_slice(slices, center, smoothing).size <= kept.size
  claim identical(
    window_by_slice(slices, center, smoothing).sorted(),
    window_by_sample(kept, center, slices.size, smoothing).sorted(),
  )

  width = min(smoothing, slices.size)
  first = center - width / 2
  pooled = window_by_slice(slices, center, smoothing)
  near = window_by_sample(kept, center, slices.size, smoothing)
  prove every slice in 0..slices.size {
    is_among(slice, first, width, slices.size)
      == (2 * distance(slice, center, slices.size) < smoothing)
  }

  prove every wanted: Millidegrees { pooled.count_of(wanted) == near.count_of(wanted) } by {
    counts_agree(kept, slices, center, first, width, wanted)
    prove near.count_of(wanted) == count_so_far(kept, center, first, width, slices.size, wanted)
  }

  prove is_permutation(pooled, near)
  prove is_permutation(pooled.sorted(), near.sorted())
  permutation_sorted(pooled.sorted(), near.sorted(), (a, b) => a < b)
}

spec fn is_beside_gap(slices: [List<Millidegrees>], slice: Int) -> Bool {
  0 <= slice < slices.size
    and (slices[(slice + 1) % slices.size].is_empty()
      or slices[(slice + slices.size - 1) % slices.size].is_empty())
}

proof fn gap_leaves_alone(slices: [List<Millidegrees>], slice: Int) {
  require 0 <= slice < slices.size
  claim if is_beside_gap(slices, slice) { window_by_slice(slices, slice, 3) == slices[slice] }

  count = slices.size
  (before, after) =
    (if slice == 0 { count - 1 } else { slice - 1 }, if slice == count - 1 { 0 } else { slice + 1 })
  prove (slice + 1) % count == after and (slice + count - 1) % count == before
  prove (slice - 1).floor_mod(count) == before and (slice + 1).floor_mod(count) == after
  prove slice.floor_mod(count) == slice
}

proof fn medians_are_within(kept: [Placed], count: Int, smoothing: Int) {
  claim every slice in 0..count {
    every median: Int {
      if is_median(median, window_by_sample(kept, slice, count, smoothing).sorted()) {
        kept.any(one => one.temperature <= median) and kept.any(one => one.temperature >= median)
      }
    }
  }
}
