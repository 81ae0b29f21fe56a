// Reads the times of entering shadow. A line may give the exit too, which only shades the charts.
import ../rules/spacing
import ../rules/units { Instant }
import ./cells { Problem, Unreadable }

// `problems` has the lines that can't be read, and `passed_over` those that can but aren't used.
// `lengths` has each used entry that has an exit, with its time in shadow.
pub data Shadows {
  entries: List<Instant> = [],
  lengths: List<(Instant, Int)> = [],
  problems: List<Problem> = [],
  passed_over: List<Problem> = [],
}

data Shadow { line: Int, entry: Instant, length: Int? }

pub fn read(text: Str) -> Shadows {
  var given = List<Shadow>(), problems = List<Problem>(), first_lines = Map<Instant, Int>()
  for row in cells.rows_below_heading(text) {
    (entry, length) = read_row(row.cells) catch error {
      problems.push(Problem { line: row.line, message: error.message })
      continue
    }

    given.push(Shadow { line: row.line, entry, length })
    if not first_lines.has(entry) { first_lines[entry] = row.line }
  }

  var shadows = Shadows { entries: given.map(shadow => shadow.entry), problems }
  sifted = spacing.sift(shadows.entries)
  for shadow in given {
    if sifted.passed_over.get(shadow.entry) is some(used) {
      used_line = first_lines.get(used) else panic("every entry that's used was given")
      shadows.passed_over.push(too_soon(shadow.line, used_line))
    } else if shadow.length is some(known) {
      shadows.lengths.push((shadow.entry, known))
    }
  }

  shadows
}

fn too_soon(line: Int, used_line: Int) -> Problem {
  why = "it's less than {spacing.least_minutes} minutes after the one on line {used_line}"
  Problem { line, message: "This entry is passed over, since {why}." }
}

// The median time in shadow, in milliseconds.
pub fn Shadows.typical_length(self) -> Int? { @typical_length_where(_ => true) }

pub fn Shadows.typical_length_where(self, is_wanted: fn(Instant) -> Bool) -> Int? {
  wanted = @lengths.filter(((entry, _)) => is_wanted(entry)).map(((_, length)) => length)
  if wanted.is_empty() { none } else { wanted.sorted()[(wanted.size - 1) / 2] }
}

fn read_row(row: [Text]) -> (Instant, Int?) fails Unreadable {
  if row.size > 2 {
    fail Unreadable { message: "Expected an entry time, and perhaps an exit time." }
  }

  entry = cells.read_time(row[0])
  if row.size == 1 or row[1].is_empty() { return (entry, none) }
  length = cells.read_time(row[1]) - entry
  if length <= 0 {
    fail Unreadable { message: "The exit has to come after the entry." }
  }

  (entry, length)
}
