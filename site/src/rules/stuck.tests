// The readings are a minute apart.
fn runs_in(counts: [Counts], rule: Rule) -> List<(Size, Size)> {
  readings = List.filled_by(counts.size, at => Reading { time: at * 60_000, counts: counts[at] })
  find_runs(readings, rule).map(run => (run.first, run.last))
}

expect runs_in([], Rule { samples: 2, minutes: 0 }).is_empty()

test "runs are found whole, at the start, side by side and at the end" {
  rule = Rule { samples: 3, minutes: 0 }
  expect runs_in([1, 1, 1, 2, 2, 2, 2, 3, 3, 4, 4, 4], rule) == [(0, 2), (3, 6), (9, 11)]
}

test "a run needs both the samples and the minutes" {
  expect runs_in([5, 5, 5, 5], Rule { samples: 4, minutes: 3 }) == [(0, 3)]
  expect runs_in([5, 5, 5, 5], Rule { samples: 5, minutes: 3 }).is_empty()
  expect runs_in([5, 5, 5, 5], Rule { samples: 4, minutes: 4 }).is_empty()
}

test "a flicker of one count shows that the sensor is alive" {
  expect runs_in([5, 5, 6, 5, 5], Rule { samples: 3, minutes: 0 }).is_empty()
}
