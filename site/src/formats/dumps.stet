// Reads a telemetry dump, which has a line for each sample or a column for each sensor.
import ../rules/repeats { Received }
import ../rules/units { Counts, Instant }
import ./cells { Problem, Unreadable, no_sample }
import ./headings { Layout, Layouts }

pub data Contents { by_sensor: Map<Text, List<Received>> = Map(), problems: List<Problem> = [] }

// `dump` is its position among the dumps. A line that has a problem gives no samples at all.
pub fn read(text: Str, dump: Int) -> Contents {
  var contents = Contents {}, layouts = Layouts()
  for at, row in cells.rows(text) {
    if headings.layout_named_by(row.cells) is some(named) {
      layouts.note_heading(row, named, at == 0)
      continue
    }

    (time, values) = read_row(row.cells, layouts.for_row(row)) catch error {
      contents.problems.push(Problem { line: row.line, message: error.message })
      layouts.note_unread(row)
      continue
    }

    for (name, counts) in values {
      contents.by_sensor.get_or_insert(name, [])
        .push(Received { time, counts, dump, line: row.line })
    }
  }

  contents
}

pub fn Contents.sample_count(self) -> Int { @by_sensor.map((_, received) => received.size).sum() }

fn read_row(row: [Text], layout: Layout) -> (Instant, List<(Text, Counts)>) fails Unreadable {
  if layout is :in_doubt(line) {
    fail Unreadable {
      message: "Line {line} may be a new heading. Write it like “time,A,B”, or remove it.",
    }
  }

  time = cells.read_time(row[0])
  if layout is :column_per_sensor(names) { return (time, read_columns(row[1..], names)) }

  // Without a heading, a number in the middle is far likelier to be counts than a name.
  if row.size != 3 or (layout is :no_heading and (row[1] == no_sample or cells.is_number(row[1]))) {
    fail Unreadable {
      message: "Expected a time, a sensor and its counts, or a heading above that names the columns.",
    }
  }

  (time, [(cells.read_name(row[1]), cells.read_counts(row[2]))])
}

fn read_columns(values: [Text], names: [Text]) -> List<(Text, Counts)> fails Unreadable {
  if values.size != names.size {
    fail Unreadable {
      message: "The heading has {names.size + 1} columns, but this line has {values.size + 1}.",
    }
  }

  var found = List<(Text, Counts)>()
  for at, cell in values {
    if cell.is_empty() or cell == no_sample { continue }
    found.push((cells.read_name(names[at]), cells.read_counts(cell)))
  }

  found
}
