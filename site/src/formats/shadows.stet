// Reads the times of entering shadow. A line may give the exit too, which only shades the charts.
import ../rules/units { Instant }
import ./cells { Problem, Unreadable }

pub data Shadows {
  entries: List<Instant> = [],
  lengths: List<Int> = [],
  problems: List<Problem> = [],
}

pub fn read(text: Str) -> Shadows {
  var shadows = Shadows {}
  for row in cells.rows_below_heading(text) {
    (entry, length) = read_row(row.cells) catch error {
      shadows.problems.push(Problem { line: row.line, message: error.message })
      continue
    }

    shadows.entries.push(entry)
    if length is some(known) { shadows.lengths.push(known) }
  }

  shadows
}

// The median time in shadow, in milliseconds.
pub fn Shadows.typical_length(self) -> Int? {
  if @lengths.is_empty() { none } else { @lengths.sorted()[(@lengths.size - 1) / 2] }
}

fn read_row(row: [Text]) -> (Instant, Int?) fails Unreadable {
  if row.size > 2 {
    fail Unreadable { message: "Expected an entry time, and perhaps an exit time." }
  }

  entry = cells.read_time(row[0])
  if row.size == 1 or row[1].is_empty() { return (entry, none) }
  length = cells.read_time(row[1]) - entry
  if length <= 0 {
    fail Unreadable { message: "The exit has to come after the entry." }
  }

  (entry, length)
}
