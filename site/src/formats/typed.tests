test "a period is from 20 to 100,000 minutes, with up to three decimals" {
  expect ["20", "94.625", "1,436.07", "100000", "100,000"].filter_map(
    text => read_period(text)?.units
  ) == [20_000, 94_625, 1_436_070, 100_000_000, 100_000_000]
  expect read_period(each("19.999", "100000.001", "94.6251", "94,6", "0", "-100", "NaN", "90 min"))
    is none
}

test "a settling time is whole minutes from 0 to 100,000" {
  expect ["0", "51", "100000", "100,000"].filter_map(text => read_settling(text))
    == [0, 51, 100_000, 100_000]
  expect read_settling(each("", "-1", "100001", "1.5", "1,5", "0,050", "5 min")) is none
}

test "a tolerance is from 0 to 100 degrees, with up to three decimals" {
  expect ["0", "5.999", "100"].filter_map(text => read_tolerance(text)?.units) == [0, 5999, 100_000]
  expect read_tolerance(each("", "-0.001", "100.001", "5.9999", "0,005", "NaN", "5 °C")) is none
}

test "only a period may have a sign or a zero before its thousands" {
  expect read_period("0,050")?.units == 50_000 and read_period("+1,000")?.units == 1_000_000
  expect read_settling(each("0,050", "+1,000")) is none and read_settling(each("050", "+50")) == 50
}
