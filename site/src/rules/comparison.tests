import ./lookup { Point }

// Each slice lasts a second.
fn curve_of(medians: [Int?]) -> List<Summary?> {
  medians.map(one => one.map(median => Summary {
    samples: 1,
    low: median,
    median,
    high: median,
    smoothed: median,
  }))
}

fn flat(temperature: Int, until_ms: Int = 720_000) -> Table {
  Table([Point { input: 0, temperature }, Point { input: until_ms, temperature }])
}

fn against_zero(medians: [Int?]) -> Comparison? {
  compare(curve_of(medians), flat(0), medians.size * 1000)
}

test "a half is rounded away from zero, and anything less toward it" {
  expect against_zero([1, 2])?.mean == 2 and against_zero([-1, -2])?.mean == -2
  expect against_zero([-1, -1, -2])?.mean == -1 and against_zero([1, 2, 2])?.mean == 2
  expect against_zero([3, 0, 0, 0])?.rms == 2 and against_zero([3, 1, 1, 0, 0])?.rms == 1
}

test "the earliest of the largest differences is the worst, with its sign" {
  expect against_zero([none, 1, -7, 7])?.worst == Difference { at_ms: 2500, amount: -7 }
  expect against_zero([none, none]) is none
}

test "the largest differences fit, in the most slices" {
  found = compare(curve_of(List.filled(720, some(-273_150))), flat(10_000_000), 720_000)
  expect found?.slices == 720 and found?.mean == -10_273_150 and found?.rms == 10_273_150
}

fn verdict_on(medians: [Int?], model: Table?) -> Verdict {
  judge(curve_of(medians), model, medians.size * 1000, 0.005).1
}

test "the verdict is the first that applies" {
  expect verdict_on([none, none], none) == :no_model
  expect verdict_on([none, 9], flat(0, until_ms: 1499)) == :no_data
  expect verdict_on([none, -6], flat(0)) == :failed
  expect verdict_on([none, -5], flat(0)) == :partial
  expect verdict_on([5, -5], flat(0, until_ms: 1499)) == :partial
  expect verdict_on([5, -5], flat(0, until_ms: 1500)) == :passed
}
