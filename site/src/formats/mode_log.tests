test "times, separators, comments and a heading are read as for shadow entries" {
  found = read("time,mode\n# planned\n1970-01-01 00:02:00 cold\r\n60;PAYLOAD ON\n0\tCOLD\n0,COLD")
  expect found.problems == []
  expect found.log.lines.map(line => "{line.time} {line.mode}")
    == ["0 COLD", "60000 PAYLOAD ON", "120000 cold"]
  expect found.log.names() == ["COLD", "PAYLOAD ON", "cold"]
}

test "a line that can't be read is reported, and costs the whole log" {
  found = read("0,COLD\n{each("soon,HOT", "60", "60,", "60,HOT,1", "60 PAYLOAD ON")}\n120,HOT")
  expect found.log.lines == []
  expect found.problems.map(problem => problem.line) == [2]
}

test "so do two modes at one instant, however it's spelled" {
  found = read("60,HOT\n0,COLD\n1970-01-01T01:01+01:00,SAFE")
  expect found.log.lines == []
  expect found.problems == [
    Problem {
      line: 3,
      message: "Line 1 gives another mode at the same instant. The log isn't used.",
    },
  ]
}
