import random

test "one wild sample moves the high, but not the median" {
  expect summarize([90_000, 1000, 2000])
    == Summary { samples: 3, low: 1000, median: 2000, high: 90_000, smoothed: 2000 }
}

test "the median of an even number is halfway between the middle two" {
  expect summarize([40, 10, 20, 900])?.median == 30
  expect summarize([1, 2])?.median == 2
  expect summarize([-1, -2])?.median == -1
}

test "an empty slice between two full ones stays empty" {
  kept = [
    Placed { orbit: 0, slice: 0, temperature: 10 },
    Placed { orbit: 0, slice: 2, temperature: 50 },
    Placed { orbit: 1, slice: 0, temperature: 30 },
  ]
  expect fold(kept, 3, 1).map(summary => summary?.median) == [some(20), none, some(50)]
}

fn smoothed(slices: [List<Millidegrees>], smoothing: Smoothing) -> List<Millidegrees?> {
  var kept = List<Placed>()
  for slice, temperatures in slices {
    for temperature in temperatures { kept.push(Placed { orbit: 0, slice, temperature }) }
  }

  fold(kept, slices.size, smoothing).map(summary => summary?.smoothed)
}

test "smoothing pools the samples on both sides, and the last slice is next to the first" {
  slices: List<List<Millidegrees>> = [[10, 12], [30, 34], [20, 22], [50, 56], [40, 42]]
  expect smoothed(slices, 1) == [11, 32, 21, 53, 41]
  expect smoothed(slices, 3) == [32, 21, 32, 41, 41]
  expect smoothed(slices, each(5, 7, 15)) == [32, 32, 32, 32, 32]
}

test "a slice that's within reach both ways round is taken once" {
  expect smoothed([[10], [20]], 3) == [15, 15]
  expect smoothed([[10], [20], [30], [40]], 5) == [25, 25, 25, 25]
  expect smoothed([[10, 20]], 15) == [15]
}

test "a smoothed median's half is rounded up, even below zero" {
  expect smoothed([[1], [2]], 3) == [2, 2] and smoothed([[-1], [-2]], 3) == [-1, -1]
}

test "smoothing fills no empty slice, and reaches no further because of one" {
  expect smoothed([[10], [], [50], [70], []], 3) == [some(10), none, some(50), some(70), none]
  expect smoothed([[], []], 15) == [none, none]
}

test "a pair beyond a gap still counts, and so does the one slice that's opposite both ways" {
  expect smoothed([[10], [], [50], [70], [90]], 5)[0] == 50
  expect smoothed([[10], [], [30], [90]], 5)[0] == 20
}

// Every slice that has samples has as many. The slope ends where the orbit does.
test "on a steady slope, smoothing moves no median, wherever the gaps are" (seed: Int) {
  var rng = random.new(seed)
  (count, reach, orbits) = (rng.between(3, 30), rng.between(1, 7), rng.between(1, 3))
  step = rng.between(-900, 900)
  slices = List.filled_by(count, slice => {
    List.filled(if rng.chance(0.3) { 0 } else { orbits }, Millidegrees(slice * step))
  })

  for slice, found in smoothed(slices, 2 * reach + 1) {
    if reach <= slice < count - reach { expect found == slices[slice].first() }
  }
}
