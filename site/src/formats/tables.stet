// Reads calibration tables and thermal models, which have a line for each point.
import ../rules/lookup { Point, Table }
import ./cells { Problem, Unreadable }

pub data Tables { by_sensor: Map<Text, Table> = Map(), problems: List<Problem> = [] }

// What the middle column holds.
type Column = counts | minutes

pub fn read_calibration(text: Str) -> Tables { read(text, :counts) }

pub fn read_model(text: Str) -> Tables { read(text, :minutes) }

// One bad line costs a sensor its whole table. To skip just that point would draw a straight line
// across the hole, and give wrong temperatures that look right.
fn read(text: Str, column: Column) -> Tables {
  var tables = Tables {}
  for name, rows in cells.rows_below_heading(text).group_by(row => row.cells[0]) {
    found = read_table(rows, column) catch problem {
      tables.problems.push(Problem {
        ..problem,
        message: "{problem.message} The table for {name} isn't used.",
      })

      continue
    }

    tables.by_sensor[name] = found
  }

  tables.problems.sort_by(problem => problem.line)
  tables
}

fn read_table(rows: [cells.Row], column: Column) -> Table fails Problem {
  var points = List<Point>()
  for row in rows {
    point = read_point(row.cells, column) catch error {
      fail Problem { line: row.line, message: error.message }
    }

    points.push(point)
  }

  Table(points) catch fault {
    match fault {
      :too_few_points => fail Problem {
        line: rows[0].line,
        message: "A table needs at least two points.",
      }
      :two_temperatures(input) => {
        at = points.find_last_where(point => point.input == input)
          else panic("the fault names a point")
        fail Problem {
          line: rows[at].line,
          message: "There are two temperatures for {rows[at].cells[1]}.",
        }
      }
    }
  }
}

fn read_point(row: [Text], column: Column) -> Point fails Unreadable {
  [name, middle, temperature] = row
    else fail Unreadable { message: "Expected a sensor, {column.name} and a temperature." }
  _ = cells.read_name(name)
  input = match column {
    :counts => cells.read_counts(middle)
    :minutes => cells.read_minutes(middle)
  }

  Point { input, temperature: cells.read_temperature(temperature) }
}
