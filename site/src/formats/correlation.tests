test "a tolerance is from 0 to 100 degrees, with up to three decimals" {
  expect ["0", "5.999", "100"].filter_map(text => read_tolerance(text)?.units) == [0, 5999, 100_000]
  expect read_tolerance(each("", "-0.001", "100.001", "5.9999", "0,005", "NaN", "5 °C")) is none
}
