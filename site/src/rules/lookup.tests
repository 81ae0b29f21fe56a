fn table_of(pairs: [(Counts, Millidegrees)]) -> Table {
  Table(pairs.map(((input, temperature)) => Point { input, temperature }))
}

test "a falling table is read between its points, in whatever order they came" {
  falling = table_of([(300, -20_000), (100, 40_000), (200, 0), (100, 40_000)])
  expect falling.temperature_at(125) == 30_000
  expect falling.temperature_at(275) == -15_000
  expect not falling.has_turn()
}

test "the ends are inside the table, and one count further is outside" {
  rising = table_of([(100, 0), (200, 1000)])
  expect [99, 100, 200, 201].map(counts => rising.temperature_at(counts))
    == [none, some(0), some(1000), none]
}

test "a temperature is rounded to the nearest thousandth, below zero too" {
  expect table_of([(0, 0), (3, 1000)]).temperature_at(2) == 667
  expect table_of([(0, 0), (3, -1000)]).temperature_at(2) == -667
}

expect table_of([(1, 0), (2, 9), (3, 5)]).has_turn()
expect table_of([]) fails Fault.too_few_points
expect table_of([(1, 0), (1, 0)]) fails Fault.too_few_points
expect table_of([(1, 0), (2, 5), (1, 3)]) fails Fault.two_temperatures(1)
