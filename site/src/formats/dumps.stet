// Reads a telemetry dump, which has a line for each sample or a column for each sensor.
import ../rules/repeats { Received }
import ../rules/units { Counts, Instant }
import ./cells { Problem, Row, Unreadable }

const letters = ascii_set_where(c => c is 'a'..='z')
const hex_digits = ascii_set("0123456789abcdefABCDEF")
const time_marks = ascii_set("0123456789+-:. ")
const time_letters = ascii_set("ETWZetz")
const least_digits_in_date = 7
const no_sample = "NaN"
const time_headings: List<Text> = ["time", "timestamp", "datetime", "date", "utc", "epoch"]
const sensor_headings: List<Text> = ["sensor", "channel", "mnemonic", "parameter", "name", "id"]

type Layout =
  | no_heading
  | line_per_sample
  | column_per_sensor(names: List<Text>)
  | in_doubt(line: Int)

// A ground station's messages are words between spaces, and can look just like headings. So rows
// that are spaced have one layout, and those with commas, tabs or semicolons may have another.
type Layouts { spaced: Layout = :no_heading, delimited: Layout = :no_heading }

pub data Contents { by_sensor: Map<Text, List<Received>> = Map(), problems: List<Problem> = [] }

// `dump` is its position among the dumps. A line that has a problem gives no samples at all.
pub fn read(text: Str, dump: Int) -> Contents {
  var contents = Contents {}, layouts = Layouts {}
  for at, row in cells.rows(text) {
    if layout_named_by(row.cells) is some(named) {
      may_be_message = row.is_spaced and at > 0
      if may_be_message { layouts.delimited.doubt(row.line) } else { layouts.delimited = named }
      layouts.spaced = named
      continue
    }

    layout = if row.is_spaced { layouts.spaced } else { layouts.delimited }
    (time, values) = read_row(row.cells, layout) catch error {
      contents.problems.push(Problem { line: row.line, message: error.message })
      layouts.note_unread(row)
      continue
    }

    for (name, counts) in values {
      contents.by_sensor.get_or_insert(name, [])
        .push(Received { time, counts, dump, line: row.line })
    }
  }

  contents
}

pub fn Contents.sample_count(self) -> Int { @by_sensor.map((_, received) => received.size).sum() }

// A heading may come anywhere, so that several files can be pasted end to end.
fn layout_named_by(row: [Text]) -> Layout? {
  first = row[0].lower_ascii()
  if not time_headings.has(first.first_bytes(first.bytes.skip(0, letters))) { return none }
  if row.size == 3 and sensor_headings.has(row[1].lower_ascii()) { return :line_per_sample }
  :column_per_sensor(row[1..])
}

// A row that can't be read may be a heading that's misspelled, damaged, or run on from the line
// above. To read on under the last heading would give one sensor another's counts.
fn Layouts.note_unread(edit self, row: Row) {
  if may_hide_heading(row.cells, @spaced) { @spaced.doubt(row.line) }
  if row.is_spaced and not seems_to_move_a_column(row.cells, @delimited) { return }
  if may_hide_heading(row.cells, @delimited) { @delimited.doubt(row.line) }
}

// Lines that name their own sensors can still be read, as they are where there's no heading.
fn Layout.doubt(edit self, line: Int) {
  match self {
    :column_per_sensor(_) => self = :in_doubt(line)
    :line_per_sample => self = :no_heading
    :no_heading | :in_doubt(_) => {}
  }
}

// A narrower heading does no harm, since the lines below it are refused for their width.
fn may_hide_heading(row: [Text], layout: Layout) -> Bool {
  names: List<Text> = if layout is :column_per_sensor(known) { known } else { ["sensor", "counts"] }
  has_time = cells.is_time(row[0])
  words = cells.words_in(if has_time { row[1..] } else { row })
  has_room = if has_time { words.size > names.size } else { words.size >= names.size }
  if not has_room or row[1..] == names { return false }

  // However a time is damaged, it's no sensor's name.
  has_bad_time = not has_time and words.size > 1 and starts_with_digit(row[0])
  words.any(word => names.has(word))
    or words[if has_bad_time { 1 } else { 0 }..].any(word => not looks_like_samples(word))
}

// That's counts or a time, or part of one, or one line's last counts joined to the next line's
// time. Any other word could be a name, whatever it begins with.
fn looks_like_samples(word: Str) -> Bool {
  plain = word.replace("\u{feff}", "").replace(no_sample, "0")
  unsigned = plain.strip_prefix("-") else plain.strip_prefix("+") else plain
  if not starts_with_digit(unsigned) { return false }

  hex_size = if unsigned.starts_with("0x") { unsigned.bytes.skip(2, hex_digits) } else { 0 }
  rest = unsigned[hex_size..]
  if rest.to_float() is not none or rest.bytes.all(byte => time_marks.has(byte)) { return true }

  // Only a time that has a date has letters, or a zone's name in brackets. So 1T1 is a name.
  unsigned.bytes.count(byte => byte.is_digit()) >= least_digits_in_date
    and rest.cut('[').0.bytes.all(byte => time_marks.has(byte) or time_letters.has(byte))
}

fn starts_with_digit(text: Str) -> Bool { not text.is_empty() and text[0].is_digit() }

fn seems_to_move_a_column(row: [Text], layout: Layout) -> Bool {
  :column_per_sensor(names) = layout else return false
  row.size == names.size + 1
    and row[1..] != names
    and row.any(cell => names.has(cell))
    and not cells.is_time(row[0])
}

fn read_row(row: [Text], layout: Layout) -> (Instant, List<(Text, Counts)>) fails Unreadable {
  if layout is :in_doubt(line) {
    fail Unreadable {
      message: "Line {line} may be a new heading. Write it like “time,A,B”, or remove it.",
    }
  }

  time = cells.read_time(row[0])
  if layout is :column_per_sensor(names) { return (time, read_columns(row[1..], names)) }

  // Without a heading, a number in the middle is far likelier to be counts than a name.
  if row.size != 3 or (layout is :no_heading and (row[1] == no_sample or cells.is_number(row[1]))) {
    fail Unreadable {
      message: "Expected a time, a sensor and its counts, or a heading above that names the columns.",
    }
  }

  (time, [(cells.read_name(row[1]), cells.read_counts(row[2]))])
}

fn read_columns(values: [Text], names: [Text]) -> List<(Text, Counts)> fails Unreadable {
  if values.size != names.size {
    fail Unreadable {
      message: "The heading has {names.size + 1} columns, but this line has {values.size + 1}.",
    }
  }

  var found = List<(Text, Counts)>()
  for at, cell in values {
    if cell.is_empty() or cell == no_sample { continue }
    found.push((cells.read_name(names[at]), cells.read_counts(cell)))
  }

  found
}
