// Reads calibration tables and thermal models, which have a line for each point.
import ../rules/lookup { Point, Table }
import ./blame { Slip }
import ./cells { Problem, Row }
import ./points { Column }
import ./show

pub data Tables { by_sensor: Map<Text, Table> = Map(), problems: List<Problem> = [] }

// A sensor has a table for each mode that its lines name, and none stands for the overall curve.
pub data Models { by_sensor: Map<Text, Map<Text?, Table>> = Map(), problems: List<Problem> = [] }

pub fn Models.table_for(self, sensor: Str, mode: Text?) -> read Table? {
  (try @by_sensor.get(sensor)).get(mode)
}

pub fn read_calibration(text: Str) -> Tables {
  (by_sensor, problems) = read(text, :counts, rows => table_of(read_points(rows, :counts), none))
  Tables { by_sensor, problems }
}

pub fn read_model(text: Str) -> Models {
  (by_sensor, problems) = read(text, :minutes, rows => tables_by_mode(read_points(rows, :minutes)))
  Models { by_sensor, problems }
}

// One bad line costs a sensor all its tables. To skip just that point would draw a straight line
// across the hole, and give wrong temperatures that look right.
fn read<T: Owned>(
  text: Str,
  column: Column,
  read_sensor: fn([Row]) -> T fails Problem,
) -> (Map<Text, T>, List<Problem>) {
  sorted = blame.sort_out(cells.rows_below_heading(text), column)
  var by_sensor = Map<Text, T>(), problems = sorted.slips.map(slip => report_of(slip, column))
  for name, rows in sorted.by_sensor {
    found = read_sensor(rows) catch problem {
      outcome = if name.is_empty() { "" } else { say_unused([name], column) }
      problems.push(Problem { ..problem, message: problem.message + outcome })
      continue
    }

    if not sorted.lost.has(name) { by_sensor[name] = found }
  }

  problems.sort_by(problem => problem.line)
  (by_sensor, problems)
}

// A point, and the row that it was read from.
data Given { row: read Row, point: Point }

fn read_points(rows: [Row], column: Column) -> List<Given> fails Problem {
  var all = List<Given>()
  for row in rows {
    point = points.read(row.cells, column) catch error {
      fail Problem { line: row.line, message: error.message }
    }

    all.push(Given { row, point })
  }

  all
}

fn tables_by_mode(all: [Given]) -> Map<Text?, Table> fails Problem {
  var by_mode = Map<Text?, List<Given>>()
  for one in all {
    by_mode.get_or_insert(points.mode_of(one.row.cells), []).push(one)
  }

  var tables = Map<Text?, Table>()
  for mode, given in by_mode { tables[mode] = table_of(given, mode) }
  tables
}

fn table_of(given: [Given], mode: Text?) -> Table fails Problem {
  Table(given.map(one => one.point)) catch fault {
    match fault {
      :too_few_points => {
        subject = mode.map(name => "The table for the mode {name}") else "A table"
        fail Problem { line: given[0].row.line, message: "{subject} needs at least two points." }
      }
      :two_temperatures(input) => {
        last =
          given.last_where(one => one.point.input == input) else panic("the fault names a point")
        fail Problem {
          line: last.row.line,
          message: "There are two temperatures for {last.row.cells[1]}.",
        }
      }
    }
  }
}

fn report_of(slip: Slip, column: Column) -> Problem {
  var message = say_fault(slip.row.cells, column) + say_unused(slip.to_name, column)
  if slip.named_above > 0 {
    message.add(
      " It also lies among the lines of {slip.named_above.with_commas()} sensors that are named above."
    )
  }

  Problem { line: slip.row.line, message }
}

fn say_fault(slip: [Text], column: Column) -> Text {
  _ = points.read(slip, column) catch error { return error.message }
  cells.unreadable(slip[0], "on any other line").message
}

fn say_unused(sensors: [Text], column: Column) -> Text {
  match column {
    _ if sensors.is_empty() => ""
    :counts if sensors is [only] => " The table for {only} isn't used."
    :counts => " The tables for {show.list(sensors)} aren't used."
    :minutes => " No model for {show.list(sensors, last: "or")} is used."
  }
}
