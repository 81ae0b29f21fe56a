// Reads calibration tables and thermal models, which have a line for each point.
import ../rules/lookup { Point, Table }
import ./cells { Problem, Unreadable }

const punctuation = ascii_set(",;\t \"")

pub data Tables { by_sensor: Map<Text, Table> = Map(), problems: List<Problem> = [] }

// A sensor has a table for each mode that its lines name, and none stands for the overall curve.
pub data Models { by_sensor: Map<Text, Map<Text?, Table>> = Map(), problems: List<Problem> = [] }

pub fn Models.table_for(self, sensor: Str, mode: Text?) -> read Table? {
  (try @by_sensor.get(sensor)).get(mode)
}

// What the second column holds.
type Column = counts | minutes

pub fn read_calibration(text: Str) -> Tables {
  found = read(text, :counts)
  var tables = Tables { problems: found.problems }
  for name, by_mode in found.by_sensor {
    tables.by_sensor[name] = by_mode.get(none) else panic("a calibration line names no mode")
  }

  tables
}

pub fn read_model(text: Str) -> Models { read(text, :minutes) }

// One bad line costs a sensor all its tables. To skip just that point would draw a straight line
// across the hole, and give wrong temperatures that look right.
fn read(text: Str, column: Column) -> Models {
  var tables = Models {}
  for name, rows in group_by_sensor(cells.rows_below_heading(text), column) {
    found = read_tables(name, rows, column) catch problem {
      outcome = match column {
        _ if name.is_empty() => ""
        :counts => " The table for {name} isn't used."
        :minutes => " No model for {name} is used."
      }

      tables.problems.push(Problem { ..problem, message: problem.message + outcome })
      continue
    }

    tables.by_sensor[name] = found
  }

  tables.problems.sort_by(problem => problem.line)
  tables
}

fn group_by_sensor(rows: [cells.Row], column: Column) -> Map<Text, List<cells.Row>> {
  names = Set.of(rows.filter(row => is_point(row.cells, column)).map(row => row.cells[0]))
  longest = names.keys().map(name => name.size).max() else 0
  sensors = adopt_strays(rows.map(row => sensor_of(row.cells, names, longest)))
  var groups = Map<Text, List<cells.Row>>()
  for at, row in rows { groups.get_or_insert(sensors[at], []).push(row) }
  groups
}

// A name that's blank, or on only one line, is probably damaged. In the middle of one sensor's
// lines, it's taken for that sensor's.
fn adopt_strays(names: [Text]) -> List<Text> {
  var uses = Map<Text, Int>()
  for name in names { uses.get_or_insert(name, 0) += 1 }

  var sensors = List<Text>(), strays = List<Text>()
  for name in names {
    if name.is_empty() or uses.get(name) == 1 {
      strays.push(name)
      continue
    }

    if sensors.last() == name { strays.fill(name) }
    sensors.append(replace(edit strays, []))
    sensors.push(name)
  }

  sensors + strays
}

// A damaged line may have been split in the wrong places, so that its first cell isn't a name. It
// belongs to the longest name that it begins with.
fn sensor_of(row: [Text], names: Set<Text>, longest: Int) -> Text {
  if names.has(row[0]) { return row[0] }
  line = "{row.join(",")},"
  rest = line[line.bytes.skip(0, punctuation)..]
  for end in reverse 0..min(rest.size, longest + 1) {
    if punctuation.has(rest[end]) and names.has(rest[..end]) { return rest[..end] }
  }

  row[0]
}

fn is_point(row: [Text], column: Column) -> Bool {
  _ = read_point(row, column) catch _ { return false }
  true
}

fn read_tables(name: Str, rows: [cells.Row], column: Column) -> Map<Text?, Table> fails Problem {
  var by_mode = Map<Text?, List<(cells.Row, Point)>>()
  for row in rows {
    (mode, point) = read_point(row.cells, column) catch error {
      fail Problem { line: row.line, message: error.message }
    }

    if row.cells[0] != name {
      error = cells.unreadable(row.cells[0], "the sensor on the lines above and below")
      fail Problem { line: row.line, message: error.message }
    }

    by_mode.get_or_insert(mode, []).push((row, point))
  }

  var tables = Map<Text?, Table>()
  for mode, given in by_mode { tables[mode] = table_of(given, mode) }
  tables
}

fn table_of(given: [(cells.Row, Point)], mode: Text?) -> Table fails Problem {
  (rows, points) = (given.map(((row, _)) => row), given.map(((_, point)) => point))
  subject = mode.map(name => "The table for the mode {name}") else "A table"
  Table(points) catch fault {
    match fault {
      :too_few_points => fail Problem {
        line: rows[0].line,
        message: "{subject} needs at least two points.",
      }
      :two_temperatures(input) => {
        at = points.find_last_where(point => point.input == input)
          else panic("the fault names a point")
        fail Problem {
          line: rows[at].line,
          message: "There are two temperatures for {rows[at].cells[1]}.",
        }
      }
    }
  }
}

fn read_point(row: [Text], column: Column) -> (Text?, Point) fails Unreadable {
  has_mode = column is :minutes and row.size == 4
  [name, middle, temperature] = (if has_mode { row[..3] } else { row })
    else fail Unreadable { message: "Expected a sensor, {cells_after_name(column)}." }
  _ = cells.read_name(name)
  input = match column {
    :counts => cells.read_counts(middle)
    :minutes => cells.read_minutes(middle)
  }

  mode: Text? = if has_mode and not row[3].is_empty() { row[3] } else { none }
  (mode, Point { input, temperature: cells.read_temperature(temperature) })
}

table cells_after_name(column: Column) -> Str {
  :counts  => "counts and a temperature"
  :minutes => "minutes, a temperature and perhaps a mode"
}
