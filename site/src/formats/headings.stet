// Keeps track of the heading that a dump's lines are under, and of when that's in doubt.
import ./cells { Row }
import ./damage

const letters = ascii_set_where(c => c is 'a'..='z')
const time_headings: List<Text> = ["time", "timestamp", "datetime", "date", "utc", "epoch"]
const sensor_headings: List<Text> = ["sensor", "channel", "mnemonic", "parameter", "name", "id"]

pub type Layout =
  | no_heading
  | line_per_sample
  | column_per_sensor(names: List<Text>)
  | in_doubt(line: Int)

// A ground station's messages are words between spaces, and can look just like headings. So rows
// that are spaced have one layout, and those with commas, tabs or semicolons may have another.
pub type Layouts { spaced: Layout = :no_heading, delimited: Layout = :no_heading }

pub fn Layouts.new() -> Layouts { Layouts {} }

pub fn Layouts.for_row(self, row: Row) -> read Layout {
  if row.is_spaced { @spaced } else { @delimited }
}

// A heading may come anywhere, so that several files can be pasted end to end.
pub fn layout_named_by(row: [Text]) -> Layout? {
  first = row[0].lower_ascii()
  if not time_headings.has(first.first_bytes(first.bytes.skip(0, letters))) { return none }
  if row.size == 3 and sensor_headings.has(row[1].lower_ascii()) { return :line_per_sample }
  :column_per_sensor(row[1..])
}

// Below the top, a spaced heading such as “time sync lost” may be a message among delimited lines.
pub fn Layouts.note_heading(edit self, row: Row, named: Layout, is_at_top: Bool) {
  if row.is_spaced and not is_at_top { @delimited.doubt(row.line) } else { @delimited = named }
  @spaced = named
}

// A row that can't be read may be a heading that's misspelled, damaged, or run on from the line
// above. To read on under the last heading would give one sensor another's counts.
pub fn Layouts.note_unread(edit self, row: Row) {
  if @spaced.may_be_replaced_by(row) { @spaced.doubt(row.line) }

  // Among delimited lines, a message such as “lost lock” costs only itself, unless it seems to move
  // a sensor's column.
  is_message = row.is_spaced
    and not (@delimited is :column_per_sensor(names) and damage.moves_a_column(row.cells, names))
  if not is_message and @delimited.may_be_replaced_by(row) { @delimited.doubt(row.line) }
}

fn Layout.may_be_replaced_by(self, row: Row) -> Bool {
  match self {
    :column_per_sensor(names) => damage.may_be_new_heading(row.cells, names)
    :line_per_sample => damage.may_be_new_heading(row.cells, ["sensor", "counts"])
    :no_heading | :in_doubt(_) => false
  }
}

// Lines that name their own sensors can still be read, as they are where there's no heading.
fn Layout.doubt(edit self, line: Int) {
  match self {
    :column_per_sensor(_) => self = :in_doubt(line)
    :line_per_sample => self = :no_heading
    :no_heading | :in_doubt(_) => {}
  }
}
