fn labels(axis: Axis) -> Text { axis.ticks.map(tick => tick.label).join(" ") }

test "labels are round numbers, and sit at their values" {
  axis = Axis.spanning("", -25_000, 75_000, unit: 1000)
  expect labels(axis) == "−20 0 20 40 60"
  expect axis.ticks[1].share == 0.25
}

test "a sensor that never changes still gets an axis" {
  expect labels(Axis.of_temperatures([20_000])) == "19 19.5 20 20.5 21"
}

test "a day is labeled by the clock, with the date at midnight" {
  expect labels(Axis.of_times(1_799_145_000_000, 1_799_231_400_000)) == "12:00 18:00 01-06 06:00"
}

test "any span of time has only a few labels" (a: Instant, b: Instant) {
  expect Axis.of_times(min(a, b), max(a, b)).ticks.size <= 7
}
