// Reads one line of a calibration table or a thermal model: a sensor's name, and then a point.
import ../rules/lookup { Point }
import ./cells { Unreadable }

// What the second column holds, which is counts in a calibration table and minutes in a model.
pub table Column | after_name: Str {
  counts         | "counts and a temperature"
  minutes        | "minutes, a temperature and perhaps a mode"
}

pub fn read(row: [Text], column: Column) -> Point fails Unreadable {
  (name, input, temperature) = three_cells(row, column)
  _ = cells.read_name(name)
  point_at(input, temperature, column)
}

// A model's line with no fourth cell, or a blank one, is for the overall curve.
pub fn mode_of(row: [Text]) -> Text? {
  if row.size == 4 and not row[3].is_empty() { row[3] } else { none }
}

pub fn is_readable(row: [Text], column: Column) -> Bool {
  _ = read(row, column) catch _ { return false }
  true
}

pub fn lacks_only_name(row: [Text], column: Column) -> Bool {
  if not row[0].is_empty() { return false }
  (_, input, temperature) = three_cells(row, column) catch _ { return false }
  _ = point_at(input, temperature, column) catch _ { return false }
  true
}

fn three_cells(row: [Text], column: Column) -> (Str, Str, Str) fails Unreadable {
  has_mode = column is :minutes and row.size == 4
  if row.size != 3 and not has_mode {
    fail Unreadable { message: "Expected a sensor, {column.after_name}." }
  }

  (row[0], row[1], row[2])
}

fn point_at(input: Str, temperature: Str, column: Column) -> Point fails Unreadable {
  Point {
    input: match column {
      :counts => cells.read_counts(input)
      :minutes => cells.read_minutes(input)
    },
    temperature: cells.read_temperature(temperature),
  }
}
