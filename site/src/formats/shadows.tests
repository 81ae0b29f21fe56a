import ../rules/orbits

test "an exit is optional" {
  shadows = read("entry,exit\n0,30\n2000\n4000,\n6000,6040\n8000,8090")
  expect shadows.entries == [0, 2_000_000, 4_000_000, 6_000_000, 8_000_000]
  expect shadows.typical_length() == 40_000
  expect read("0\n2000").typical_length() is none
}

test "a bad line is reported, and gives no entry" {
  shadows = read("0\n{each("soon", "100,90", "100,110,120")}")
  expect shadows.entries == [0]
  expect shadows.problems.map(problem => problem.line) == [2]
}

test "an entry that's passed over takes its exit with it" {
  expect read("2,12\n0,1800\n4,14").typical_length() == 1_800_000
  expect read("0\n2,12").typical_length() is none
}

test "a report counts headings, comments and bad lines, and names the first copy of what's used" {
  expect read("entry\n# predicted\n2\nsoon\n0\n0\n2").passed_over
    == [too_soon(3, 5), too_soon(7, 5)]
}

// The steps are five minutes long, and few, so that entries tie and land on the limit.
type Step = Int where -6 <= it <= 12

test "every line is used, or else reported beside the line that was" (steps: List<Step>) {
  var used = List<Int>(), reports = List<Problem>()
  for step in -6..=12 {
    if steps.any(one => one == step) and used.all(other => step - other >= 4) { used.push(step) }
  }

  for at, step in steps {
    used_at = steps.find_where(other => used.has(other) and 0 < step - other < 4) else continue
    reports.push(too_soon(at + 1, used_at + 1))
  }

  shadows = read(steps.map(step => "{step * 300}").join("\n"))
  expect shadows.passed_over == reports
  expect orbits.Orbits.between(shadows.entries).all.map(orbit => orbit.start / 300_000)
    == used.filter(step => step != used.last())
}
