test "every separator gives the same cells" {
  line = each(
    "2027-01-05 10:30:00, A ,7",
    "2027-01-05 10:30:00\tA\t7",
    "2027-01-05 10:30:00;A;7",
    " 2027-01-05 10:30:00   A 7",
    `"2027-01-05 10:30:00","A",7`,
  )
  expect split(line) == ["2027-01-05 10:30:00", "A", "7"]
}

test "a cell that's alone on its line may be quoted" {
  expect split(`"2027-01-05 10:30:00"`) == ["2027-01-05 10:30:00"]
}

test "a name with a colon isn't taken for a time of day" {
  name = each("TC:12", "01:TEMP", "01:3V3")
  expect split("2027-01-05 10:30 {name} 7") == ["2027-01-05 10:30", name, "7"]
}

test "rows keep their line numbers past comments, blanks and a stray quote" {
  expect rows("\u{feff}# note\r\na,\"b\r\n\r\n,,\r\nc,d").map(row => row.line) == [2, 5]
}

test "only a first row without digits is a heading" {
  expect rows_below_heading("entry\n5\nsoon").map(row => row.line) == [2, 3]
  expect rows_below_heading("5x\n6").size == 2
}

test "one instant can be spelled in many ways" {
  cell = each(
    "2027-01-05T10:30:00Z",
    "2027-01-05 10:30",
    "2027-005T10:30:00.000",
    "2027-01-05T12:30:00+02:00",
    "20270105T103000Z",
    "1799145000",
    "1799145000.0004",
    "1799145000.0009999",
  )
  expect read_time(cell) == 1_799_145_000_000
}

expect read_time(each("", "2027-01-05", "2027-02-30T00:00:00Z", "1799145000000")) fails Unreadable {
  ..,
}

expect read_time(each("2027-01-05T10", "20270105T10", "20270105T103")) fails Unreadable { .. }
expect read_time(each(".", "1.2345678x", "x.2345678")) fails Unreadable { .. }

expect read_counts(each("2047", "0x7FF", "+2047")) == 2047
expect read_counts(each("", "12.5", "4294967296", "0x")) fails Unreadable { .. }

expect read_temperature(each("-12.5", "−12.5", "-12.5004")) == -12_500
expect read_temperature(each("12,5", "-300", "NaN", "inf")) fails Unreadable { .. }
