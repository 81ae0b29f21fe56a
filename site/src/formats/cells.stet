// Splits pasted text into rows and cells, and reads the values in them.
import csv
import zone
import ../rules/lookup { Input }
import ../rules/units { Celsius, Counts, Instant, Millidegrees, ms_per_minute }

const separators: [csv.Separator; 3] = ['\t', ';', ',']

// Like a blank, this stands in a sensor's own column for no sample.
pub const no_sample = "NaN"

type Seconds = Decimal(6)

// Lines count from 1. A row is spaced if it has no comma, tab or semicolon.
pub data Row { line: Int, cells: List<Text>, is_spaced: Bool } where cells.size > 0

pub fn Row.has_digits(self) -> Bool { @cells.any(cell => cell.bytes.any(byte => byte.is_digit())) }

pub data Problem { line: Int, message: Text }

pub data Unreadable { message: Text }

// A browser's fields take a lone carriage return for the end of a line, but `lines` doesn't.
pub fn with_line_feeds(text: Str) -> Text { text.replace("\r\n", "\n").replace("\r", "\n") }

// Blank lines and those that begin with # are passed over. Each line is split by itself, so a
// damaged one can't swallow those after it.
pub fn rows(text: Str) -> List<Row> {
  var found = List<Row>()
  for at, marked in with_line_feeds(text).lines() {
    // Where files have been joined end to end, each may begin with a byte order mark.
    line = marked.strip_prefix("\u{feff}") else marked
    if line.trim().starts_with("#") { continue }
    cells = split(line)
    if cells.all(cell => cell.is_empty()) { continue }
    found.push(Row { line: at + 1, cells, is_spaced: separator_of(line) is none })
  }

  found
}

// The same, without a first row that has no digits, which can only be a heading.
pub fn rows_below_heading(text: Str) -> List<Row> {
  var found = rows(text)
  if found.first() is some(top) and not top.has_digits() { _ = found.remove(0) }
  found
}

// A damaged line may have been split in the wrong places, so this splits its cells everywhere.
pub fn words_in(cells: [Text]) -> List<Text> {
  split_at_spaces(cells.join(" ").replace(",", " ").replace(";", " ").replace("\"", " "))
}

fn separator_of(line: Str) -> csv.Separator? { separators.first_where(one => line.bytes.has(one)) }

fn split(line: Str) -> List<Text> {
  separator = separator_of(line) else {
    if sole_quoted_cell(line) is some(cell) { return [Text(cell.trim())] }
    return split_at_spaces(line)
  }

  if not line.has('"') {
    return line.split(separator).list().map(cell => Text(cell.trim()))
  }

  quoted = csv.rows(line, separator) catch _ { return [Text(line)] }
  quoted.flatten().map(cell => Text(cell.trim()))
}

// A file of one column has no separator, and may still be quoted.
fn sole_quoted_cell(line: Str) -> Str? {
  inside = try (try line.trim().strip_prefix("\"")).strip_suffix("\"")
  if inside.has('"') { none } else { inside }
}

// A date and the time of day after it stay in one cell.
fn split_at_spaces(line: Str) -> List<Text> {
  var cells = List<Text>()
  for word in line.words() {
    if is_time_of_day(word) and edit cells.last() is some(date) {
      date.add(" {word}")
    } else {
      cells.push(word)
    }
  }

  cells
}

// It may be cut short in its minutes, but 01:TEMP is a name.
fn is_time_of_day(word: Str) -> Bool {
  word.find(':') == 2 and word.bytes.first_items(5).all(byte => byte == ':' or byte.is_digit())
}

// Reads an ISO 8601 time, which is in UTC unless it says otherwise, or a number of seconds.
pub fn read_time(cell: Str) -> Instant fails Unreadable {
  instant_of(cell) else fail unreadable(cell, "a time such as 2027-01-05T10:30:00Z")
}

pub fn is_time(cell: Str) -> Bool { instant_of(cell) is not none }

fn instant_of(cell: Str) -> Instant? {
  // A date alone, or with just an hour, is most likely a line that was cut short.
  goes_past_hour = cell.has(':') or (cell.cut('T').1?.size else 0) > 2
  if not goes_past_hour {
    return Instant.of((try seconds_of(cell)).units.floor_div(1000))
  }

  var parsed = try zone.parse_iso8601(cell)
  parsed.offset = parsed.offset else 0
  Instant.of((try parsed.moment()).ms())
}

// A printed float can have more places than fit. The middle of its millisecond then does as well.
fn seconds_of(cell: Str) -> Seconds? {
  if Seconds.read(cell) is some(exact) { return exact }
  (whole, some(fraction)) = cell.cut('.') else return none
  if fraction.size <= 6 or not fraction.bytes.all(byte => byte.is_digit()) { return none }
  Seconds.read("{whole}.{fraction.first_bytes(3)}5")
}

pub fn read_counts(cell: Str) -> Counts fails Unreadable {
  counts_of(cell) else fail unreadable(cell, "a whole number of counts that fits in 32 bits")
}

pub fn is_number(cell: Str) -> Bool { cell.to_int() is not none or counts_of(cell) is not none }

fn counts_of(cell: Str) -> Counts? {
  if cell.strip_prefix("0x") is some(digits) { return Counts.of(try digits.parse_digits(16)) }
  Counts.of(try cell.to_int())
}

// Reads minutes, and returns milliseconds that fit in a table.
pub fn read_minutes(cell: Str) -> Input fails Unreadable {
  milliseconds_of(cell) else fail unreadable(cell, "a number of minutes after entering shadow")
}

fn milliseconds_of(minutes: Str) -> Input? {
  Input.of(try ((try minutes.to_float()) * F64(ms_per_minute)).round().to_int())
}

pub fn read_temperature(cell: Str) -> Millidegrees fails Unreadable {
  temperature_of(cell) else fail unreadable(cell, "a temperature from -273.15 to 10,000 °C")
}

// Tables that are copied from a data sheet often have a typographic minus sign.
fn temperature_of(cell: Str) -> Millidegrees? {
  rounded = try Celsius.from_float(try cell.replace("−", "-").to_float(), :half_up)
  Millidegrees.of(rounded.units)
}

pub fn read_name(cell: Str) -> Text fails Unreadable {
  if cell.is_empty() { fail unreadable(cell, "a sensor's name") }
  cell
}

pub fn unreadable(cell: Str, wanted: Str) -> Unreadable {
  found = if cell.is_empty() { "A blank" } else { "“{cell.first_bytes(40)}”" }
  Unreadable { message: "{found} isn't {wanted}." }
}
