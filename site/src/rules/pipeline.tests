const minute = 60_000

// Times are in minutes, and counts of 0 to 100 are that many degrees. There are two orbits of two
// slices, and the second is left out.
fn processed(pairs: [(Int, Counts)], stuck_rule: stuck.Rule?) -> Sensor {
  received =
    pairs.map(((time, counts)) => Received { time: time * minute, counts, dump: 0, line: 1 })
  calibration = Table([
    lookup.Point { input: 0, temperature: 0 },
    lookup.Point { input: 100, temperature: 100_000 },
  ])
  two = Orbits.between([0, 100 * minute, 200 * minute])
  plan = Plan { orbits: two, left_out: Set.of([Size(1)]), slices: 2 }
  process("A", received, calibration, stuck_rule, plan)
}

const three_alike = stuck.Rule { samples: 3, minutes: 0 }

test "each stage drops its own samples, and the rest make the curve" {
  sensor = processed(
    [
      (-1, 1), (0, 2), (0, 2), (10, 3), (10, 4), (20, 101), (50, 7), (60, 7), (70, 7), (100, 8),
      (200, 9),
    ],
    three_alike,
  )
  expect sensor.judged.map(one => one.fate) == [
    :dropped(:no_orbit),
    :kept(Placed { orbit: 0, slice: 0, temperature: 2000 }),
    :dropped(:conflicting),
    :dropped(:off_table),
    :dropped(:stuck),
    :dropped(:stuck),
    :dropped(:stuck),
    :dropped(:orbit_left_out),
    :dropped(:no_orbit),
  ]
  expect sensor.curve
    == [some(Summary { samples: 1, low: 2000, median: 2000, high: 2000, smoothed: 2000 }), none]
}

test "repeats of one sample don't make a sensor look stuck" {
  expect processed([(0, 7), (0, 7), (0, 7), (10, 7)], three_alike).stretches.is_empty()
}

test "a conflict in the middle of a stuck run doesn't hide it" {
  sensor = processed([(0, 7), (10, 7), (20, 7), (20, 9), (30, 7)], three_alike)
  expect sensor.stretches == [Stretch { from: 0, to: 30 * minute, counts: 7, samples: 3 }]
}

test "with no rule, nothing is masked" {
  expect processed([(0, 7), (10, 7), (20, 7)], none).curve[0]?.samples == 3
}
