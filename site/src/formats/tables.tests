test "each sensor gets its own table, however the lines are mixed" {
  tables = read_calibration("sensor,counts,degC\nA,0,0\nB,0,50\nA,10,1.5\nB,10,40")
  expect tables.by_sensor.get("A")?.temperature_at(5) == 750
  expect tables.by_sensor.get("B")?.temperature_at(5) == 45_000
  expect tables.problems.is_empty()
}

test "a bad line costs that sensor its table, and no other" {
  bad_line = each("A,5,warm", "A,5", "A,5,1,5", "A,10,2")
  tables = read_calibration("A,0,0\nA,10,1\n{bad_line}\nB,0,0\nB,1,1")
  expect tables.by_sensor.keys() == ["B"]
  expect tables.problems.map(problem => problem.line) == [3]
}

test "so does a line that's too damaged to split, since the table would have a hole" {
  bad_line =
    each(`A,"5,9`, `"A,5,9`, "A 5 9,5", "A,5,9; checked", "A,5,9\t", "\tA,5,9", "A,\t5,\t9")
  tables = read_calibration("A,0,0\n{bad_line}\nA,10,10\nAB,0,0\nAB,1,1")
  expect tables.by_sensor.keys() == ["AB"]
  expect tables.problems.map(problem => problem.line) == [2]
  expect tables.problems[0].message.ends_with("The table for A isn't used.")
}

test "so does a line in the middle of a table whose name is damaged" {
  tables = read_calibration("A,0,0\n{each("A5,9", ",5,9", "5,9", "a,5,9")}\nA,10,10\nB,0,0\nB,1,1")
  expect tables.by_sensor.keys() == ["B"]
  expect tables.problems.map(problem => problem.line) == [2]
  expect tables.problems[0].message.ends_with("The table for A isn't used.")
}

test "a damaged line isn't blamed on a sensor whose name only begins the same way" {
  bad_line = each(`A 2,"5,9`, "A 2,5,warm", "A 2,5\nAB,5,warm")
  tables = read_calibration("A,0,0\nA,1,1\nA 2,0,0\nA 2,10,10\n{bad_line}")
  expect tables.by_sensor.keys() == ["A"]
}

test "a stray character never leaves a table with a hole" {
  line = ["A", "5", "9"].join(each(",", ";", "\t", " "))
  at = each(2..=5)
  damaged = "{line[..at]}{each(",", ";", "\t", " ", "\"", "#", "x")}{line[at..]}"
  tables = read_calibration("A,0,0\n{damaged}\nA,10,10")
  match tables.by_sensor.get("A") {
    some(found) => expect found.temperature_at(5) == 9000
    none => expect tables.problems.map(problem => problem.line) == [2]
  }
}

// The points lie on a curve, so a hole changes the temperatures. A lost end only shortens a table.
// The names are far apart, since no reader could tell a name that has become another sensor's.
test "whichever name is damaged, and however, a table that's used gives the right temperatures" {
  between = each(",", ";", "\t", " ")
  var lines = List<Text>()
  for name in ["BATT", "TANK"] {
    for counts in 0..5 {
      lines.push("{name}{between}{counts}{between}{counts * counts}")
    }
  }

  (line, at) = (each(0..10), each(0..=4))
  (removed, added) = (each(0, 1), each("", ",", ";", "\t", " ", "\"", "x", "\u{a0}"))
  lines[line] = "{lines[line][..at]}{added}{lines[line][at + removed..]}"
  tables = read_calibration(lines.join("\n"))
  expect tables.by_sensor.size == 2 or (tables.by_sensor.size == 1 and tables.problems.size == 1)
  for _, found in tables.by_sensor {
    for counts in found.first_input()..=found.last_input() {
      expect found.temperature_at(counts) == counts * counts * 1000
    }
  }
}

test "one point isn't a table" {
  expect read_calibration("A,0,0").problems[0].message
    == "A table needs at least two points. The table for A isn't used."
}

test "a line with no name below a table is reported, and costs no table" {
  tables = read_calibration("A,0,0\nA,1,1\n,2,4")
  expect tables.by_sensor.keys() == ["A"]
  expect tables.problems.map(problem => problem.message) == ["A blank isn't a sensor's name."]
}

test "a long dump that's pasted here by mistake is refused in good time" {
  lines = List.filled_by(40_000, at => if at % 2 == 0 { "{at},1,2" } else { "{at},1,NaN" })
  tables = read_calibration(lines.join("\n"))
  expect tables.by_sensor.size == 0 and tables.problems.size == 40_000
}

test "so is one whose times come again far below, and each name that's lost is given once" {
  repeated = List.filled_by(10_000, at => "{at},1,2")
  lines = repeated + List.filled_by(20_000, at => "{10_000 + at},1,2") + repeated
  problems = read_calibration(lines.join("\n")).problems
  expect problems.first_where(problem => problem.line == 10_001)?.message.split(',').list().size
    == 9999
  expect problems.last()?.message
    == "“29999” isn't on any other line. It also lies among the lines of 10,000 sensors that are named above."
}

fn reports_of_two_slips_among(sensors: [Text]) -> List<Text> {
  lines =
    sensors.map(name => "{name},0,0") + [Text("x,1,1\ny,2,2")] + sensors.map(name => "{name},9,9")
  read_calibration(lines.join("\n")).problems.map(problem => "{problem.line}: {problem.message}")
}

test "a second slip's report names up to 20 sensors again, and counts any more" {
  names = List.filled_by(21, at => "S{(at + 1).zero_pad(2)}")
  twenty = "The tables for {names[..19].join(", ")} and S20 aren't used."
  expect reports_of_two_slips_among(names[..20])
    == ["21: “x” isn't on any other line. {twenty}", "22: “y” isn't on any other line. {twenty}"]
  expect reports_of_two_slips_among(names) == [
    "22: “x” isn't on any other line. The tables for {names[..20].join(", ")} and S21 aren't used.",
    "23: “y” isn't on any other line. It also lies among the lines of 21 sensors that are named above.",
  ]
}

test "a line with no digits costs a table only in the middle of that one sensor's lines" {
  heading = each("sensor,counts,degC", ",counts,degC")
  alternating = read_calibration("A,0,0\nB,0,0\n{heading}\nA,1,1\nB,1,1")
  expect alternating.by_sensor.keys() == ["A", "B"]
  expect alternating.problems.map(problem => problem.line) == [3]
  grouped = read_calibration("A,0,0\n{heading}\nA,1,1\nB,0,0\nB,1,1")
  expect grouped.by_sensor.keys() == ["B"]
  expect grouped.problems is [only] and only.message.ends_with("The table for A isn't used.")
}

test "a heading that's repeated around a slip isn't named as a sensor" {
  text = "B,0,0\nB,1,1\nsensor,counts\nA,0,0\na,1,1\nA,2,2\nsensor,counts"
  expect read_calibration(text).problems.last()?.message
    == "“a” isn't on any other line. The table for A isn't used."
}

test "a model's fourth cell names its mode, and a blank is for the overall curve" {
  models = read_model("A,0,1\nA,0,2,HOT\nA,1,1,\nA 1 2 HOT\nA;0;3;hot\nA;1;3;hot")
  expect models.problems == []
  expect models.by_sensor.get("A")
      ?.map((mode, one) => "{mode else "-"} {one.points[1].temperature}")
    == ["- 1000", "HOT 2000", "hot 3000"]
}

test "a bad line or a refused table costs that sensor all its models, and no other's" {
  bad_line = each("A,5,warm,HOT", "A,5,1,HOT,2", "A,5,1,HTO", "A,10,2,HOT", "A,5,1,5", "a,5,1,HOT")
  models = read_model("A,0,0,HOT\nA,10,1,HOT\n{bad_line}\nA,0,0\nA,10,1\nB,0,0,HOT\nB,1,1,HOT")
  expect models.by_sensor.keys() == ["B"]
  expect models.problems.map(problem => problem.line) == [3]
  expect models.problems[0].message.ends_with("No model for A is used.")
}

test "a calibration line can't name a mode" {
  mode = each("HOT", "")
  expect read_calibration("A,0,0,{mode}\nA,1,1,{mode}").problems.map(problem => problem.message)
    == ["Expected a sensor, counts and a temperature. The table for A isn't used."]
}
