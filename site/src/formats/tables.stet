// Reads calibration tables and thermal models, which have a line for each point.
import ../rules/lookup { Point, Table }
import ./cells { Problem, Unreadable }
import ./show

const punctuation = ascii_set(",;\t \"")
const most_named_again = 20

pub data Tables { by_sensor: Map<Text, Table> = Map(), problems: List<Problem> = [] }

// A sensor has a table for each mode that its lines name, and none stands for the overall curve.
pub data Models { by_sensor: Map<Text, Map<Text?, Table>> = Map(), problems: List<Problem> = [] }

pub fn Models.table_for(self, sensor: Str, mode: Text?) -> read Table? {
  (try @by_sensor.get(sensor)).get(mode)
}

// What the second column holds.
type Column = counts | minutes

pub fn read_calibration(text: Str) -> Tables {
  found = read(text, :counts)
  var tables = Tables { problems: found.problems }
  for name, by_mode in found.by_sensor {
    tables.by_sensor[name] = by_mode.get(none) else panic("a calibration line names no mode")
  }

  tables
}

pub fn read_model(text: Str) -> Models { read(text, :minutes) }

// One bad line costs a sensor all its tables. To skip just that point would draw a straight line
// across the hole, and give wrong temperatures that look right.
fn read(text: Str, column: Column) -> Models {
  lines = lines_of(cells.rows_below_heading(text), column)
  (reports, lost) = blame_strays(lines, column)
  var tables = Models { problems: reports.values() }
  for name, rows in group_by_sensor(lines) {
    unreported = rows.filter(row => not reports.has(row.line))
    if unreported.is_empty() { continue }
    found = read_tables(unreported, column) catch problem {
      outcome = if name.is_empty() { "" } else { loss_of([name], column) }
      tables.problems.push(Problem { ..problem, message: problem.message + outcome })
      continue
    }

    if not lost.has(name) { tables.by_sensor[name] = found }
  }

  tables.problems.sort_by(problem => problem.line)
  tables
}

fn loss_of(sensors: [Text], column: Column) -> Text {
  match column {
    _ if sensors.is_empty() => ""
    :counts if sensors is [only] => " The table for {only} isn't used."
    :counts => " The tables for {show.list(sensors)} aren't used."
    :minutes => " No model for {show.list(sensors, last: "or")} is used."
  }
}

// A stray's name is blank or on no other line, and so is probably damaged.
data Line { row: cells.Row, name: Text, is_stray: Bool }

fn lines_of(rows: [cells.Row], column: Column) -> List<Line> {
  known = Set.of(rows.filter(row => is_point(row.cells, column)).map(row => row.cells[0]))
  longest = known.keys().map(name => name.size).max() else 0
  names = rows.map(row => {
    if lacks_only_name(row.cells, column) { "" } else { sensor_of(row.cells, known, longest) }
  })

  var uses = Map<Text, Int>()
  for name in names { uses.get_or_insert(name, 0) += 1 }
  List.filled_by(rows.size, at => Line {
    row: rows[at],
    name: names[at],
    is_stray: names[at].is_empty() or uses.get(names[at]) == 1,
  })
}

// A stray may be a point of any sensor that has lines both above and below it. Returns a report by
// line number for each stray that has such sensors, and all those sensors.
fn blame_strays(lines: [Line], column: Column) -> (Map<Int, Problem>, Set<Text>) {
  with_digits = lines.filter(line => line.row.has_digits())
  last_lines = Map.of(with_digits, line => (line.name, line.row.line))
  var reports = Map<Int, Problem>(), lost = Set<Text>()

  // These have lines above and below the one in hand, and `unnamed` has those that aren't lost yet.
  var around = Set<Text>(), unnamed = Set<Text>()
  for line in with_digits {
    if line.is_stray {
      if around.size == 0 { continue }
      message = fault_of_stray(line.row.cells, column) + cost_of(around, unnamed, column)
      reports[line.row.line] = Problem { line: line.row.line, message }
      for name in replace(edit unnamed, Set()) { lost.add(name) }
    } else if last_lines.get(line.name) == line.row.line {
      _ = around.swap_remove(line.name)
      _ = unnamed.swap_remove(line.name)
    } else {
      around.add(line.name)
      if not lost.has(line.name) { unnamed.add(line.name) }
    }
  }

  (reports, lost)
}

// A dump that's pasted here by mistake can have thousands of strays with thousands of names around
// each, so a long list leaves out those that an earlier report has given.
fn cost_of(around: Set<Text>, unnamed: Set<Text>, column: Column) -> Text {
  named = around.size - unnamed.size
  if named <= most_named_again { return loss_of(around.keys().sorted(), column) }
  loss_of(unnamed.keys().sorted(), column)
    + " It also lies among the lines of {named.with_commas()} sensors that are named above."
}

fn fault_of_stray(row: [Text], column: Column) -> Text {
  _ = read_point(row, column) catch error { return error.message }
  cells.unreadable(row[0], "on any other line").message
}

// A stray with no digits, such as a repeated heading, is taken for a sensor's line only in the
// middle of that one sensor's lines.
fn group_by_sensor(lines: [Line]) -> Map<Text, List<cells.Row>> {
  var sensors = lines.map(line => line.name), waiting = List<Size>(), above: Text? = none
  for at, line in lines {
    if line.is_stray {
      if not line.row.has_digits() { waiting.push(at) }
      continue
    }

    if above == line.name {
      for stray in waiting { sensors[stray] = line.name }
    }

    waiting.clear()
    above = line.name
  }

  var groups = Map<Text, List<cells.Row>>()
  for at, line in lines { groups.get_or_insert(sensors[at], []).push(line.row) }
  groups
}

// A damaged line may have been split in the wrong places, so that its first cell isn't a name. It
// belongs to the longest name that it begins with.
fn sensor_of(row: [Text], names: Set<Text>, longest: Int) -> Text {
  if names.has(row[0]) { return row[0] }
  line = "{row.join(",")},"
  rest = line[line.bytes.skip(0, punctuation)..]
  for end in reverse 0..min(rest.size, longest + 1) {
    if punctuation.has(rest[end]) and names.has(rest[..end]) { return rest[..end] }
  }

  row[0]
}

fn is_point(row: [Text], column: Column) -> Bool {
  _ = read_point(row, column) catch _ { return false }
  true
}

fn lacks_only_name(row: [Text], column: Column) -> Bool {
  row[0].is_empty() and is_point([Text("name")] + row[1..], column)
}

fn read_tables(rows: [cells.Row], column: Column) -> Map<Text?, Table> fails Problem {
  var by_mode = Map<Text?, List<(cells.Row, Point)>>()
  for row in rows {
    (mode, point) = read_point(row.cells, column) catch error {
      fail Problem { line: row.line, message: error.message }
    }

    by_mode.get_or_insert(mode, []).push((row, point))
  }

  var tables = Map<Text?, Table>()
  for mode, given in by_mode { tables[mode] = table_of(given, mode) }
  tables
}

fn table_of(given: [(cells.Row, Point)], mode: Text?) -> Table fails Problem {
  (rows, points) = (given.map(((row, _)) => row), given.map(((_, point)) => point))
  subject = mode.map(name => "The table for the mode {name}") else "A table"
  Table(points) catch fault {
    match fault {
      :too_few_points => fail Problem {
        line: rows[0].line,
        message: "{subject} needs at least two points.",
      }
      :two_temperatures(input) => {
        at = points.find_last_where(point => point.input == input)
          else panic("the fault names a point")
        fail Problem {
          line: rows[at].line,
          message: "There are two temperatures for {rows[at].cells[1]}.",
        }
      }
    }
  }
}

fn read_point(row: [Text], column: Column) -> (Text?, Point) fails Unreadable {
  has_mode = column is :minutes and row.size == 4
  [name, middle, temperature] = (if has_mode { row[..3] } else { row })
    else fail Unreadable { message: "Expected a sensor, {cells_after_name(column)}." }
  _ = cells.read_name(name)
  input = match column {
    :counts => cells.read_counts(middle)
    :minutes => cells.read_minutes(middle)
  }

  mode: Text? = if has_mode and not row[3].is_empty() { row[3] } else { none }
  (mode, Point { input, temperature: cells.read_temperature(temperature) })
}

table cells_after_name(column: Column) -> Str {
  :counts  => "counts and a temperature"
  :minutes => "minutes, a temperature and perhaps a mode"
}
