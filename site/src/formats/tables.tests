test "each sensor gets its own table, however the lines are mixed" {
  tables = read_calibration("sensor,counts,degC\nA,0,0\nB,0,50\nA,10,1.5\nB,10,40")
  expect tables.by_sensor.get("A")?.temperature_at(5) == 750
  expect tables.by_sensor.get("B")?.temperature_at(5) == 45_000
  expect tables.problems.is_empty()
}

test "a bad line costs that sensor its table, and no other" {
  bad_line = each("A,5,warm", "A,5", "A,5,1,5", "A,10,2")
  tables = read_calibration("A,0,0\nA,10,1\n{bad_line}\nB,0,0\nB,1,1")
  expect tables.by_sensor.keys() == ["B"]
  expect tables.problems.map(problem => problem.line) == [3]
}

test "one point isn't a table" {
  expect read_calibration("A,0,0").problems[0].message
    == "A table needs at least two points. The table for A isn't used."
}
