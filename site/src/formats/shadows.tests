test "an exit is optional" {
  shadows = read("entry,exit\n0,30\n100\n200,\n300,340\n400,490")
  expect shadows.entries == [0, 100_000, 200_000, 300_000, 400_000]
  expect shadows.typical_length() == 40_000
  expect read("0\n100").typical_length() is none
}

test "a bad line is reported, and gives no entry" {
  shadows = read("0\n{each("soon", "100,90", "100,110,120")}")
  expect shadows.entries == [0]
  expect shadows.problems.map(problem => problem.line) == [2]
}
