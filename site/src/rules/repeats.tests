type Few = Int where 0 <= it <= 3

fn merged(pairs: [(Instant, Counts)]) -> List<(Instant, Counts?)> {
  received = pairs.map(((time, counts)) => Received { time, counts, dump: 0, line: 1 })
  merge(received).map(sample => (sample.time, sample.counts))
}

expect merged([]).is_empty()

test "a sample that's received twice counts once" {
  expect merged([(20, 7), (10, 5), (20, 7)]) == [(10, some(5)), (20, some(7))]
}

test "two copies don't outvote a third" {
  expect merged([(10, 5), (10, 5), (10, 6), (20, 5)]) == [(10, none), (20, some(5))]
}

test "the order of the dumps and pasting them twice change nothing" (few: List<(Few, Few)>) {
  pairs = few.map(((time, counts)) => (Instant(time), Counts(counts)))
  expect merged(pairs.reversed()) == merged(pairs)
  expect merged(pairs + pairs) == merged(pairs)
}
