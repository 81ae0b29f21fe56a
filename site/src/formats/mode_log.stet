// Reads the times at which the operating modes began.
import ../rules/modes { Line, ModeLog }
import ../rules/units { Instant }
import ./cells { Problem, Unreadable }

pub data Contents { log: ModeLog, problems: List<Problem> }

// One bad line empties the whole log. To skip just that change would give its orbits to the mode
// before.
pub fn read(text: Str) -> Contents {
  var first_at = Map<Instant, (Int, Line)>(), problems = List<Problem>()
  for row in cells.rows_below_heading(text) {
    line = read_row(row.cells) catch error {
      problems.push(refusal(row.line, error.message))
      continue
    }

    (number, first) = first_at.get_or_insert(line.time, (row.line, line))
    if first.mode != line.mode {
      problems.push(refusal(row.line, "Line {number} gives another mode at the same instant."))
    }
  }

  if not problems.is_empty() { return Contents { log: ModeLog.empty(), problems } }
  log = ModeLog.of(first_at.map((_, first) => first.1)) else panic("each instant has one line")
  Contents { log, problems }
}

fn refusal(line: Int, why: Str) -> Problem {
  Problem { line, message: "{why} The log isn't used." }
}

fn read_row(row: [Text]) -> Line fails Unreadable {
  [time, mode] = row else fail Unreadable { message: "Expected a time and a mode's name." }
  if mode.is_empty() { fail cells.unreadable(mode, "a mode's name") }
  Line { time: cells.read_time(time), mode }
}
