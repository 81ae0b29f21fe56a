test "one wild sample moves the high, but not the median" {
  expect summarize([90_000, 1000, 2000])
    == Summary { samples: 3, low: 1000, median: 2000, high: 90_000 }
}

test "the median of an even number is halfway between the middle two" {
  expect summarize([40, 10, 20, 900])?.median == 30
  expect summarize([1, 2])?.median == 2
  expect summarize([-1, -2])?.median == -1
}

test "an empty slice between two full ones stays empty" {
  kept = [
    Placed { orbit: 0, slice: 0, temperature: 10 },
    Placed { orbit: 0, slice: 2, temperature: 50 },
    Placed { orbit: 1, slice: 0, temperature: 30 },
  ]
  expect fold(kept, 3).map(summary => summary?.median) == [some(20), none, some(50)]
}
