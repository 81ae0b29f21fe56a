// Decides whose each line of the tables or models is, and so whom a slip in a name costs.
import ./cells { Row }
import ./points { Column }

const punctuation = ascii_set(",;\t \"")

// A dump that's pasted here by mistake can have thousands of slips with thousands of sensors around
// each. So a slip names at most this many that an earlier one has named, and otherwise counts them.
const most_named_again = 20

// A line that may be a point of any of the sensors around it, and so costs them all.
pub data Slip { row: Row, to_name: List<Text>, named_above: Int }

// Each row is either in `by_sensor` or in `slips`. `lost` has every sensor that a slip costs.
pub data Sorted {
  by_sensor: Map<Text, List<Row>> = Map(),
  slips: List<Slip> = [],
  lost: Set<Text> = Set(),
}

// A stray's name is blank or on no other line, and so is probably damaged.
data Line { name: Text, is_stray: Bool, has_digits: Bool }

pub fn sort_out(take rows: List<Row>, column: Column) -> Sorted {
  lines = lines_of(rows, column)
  enclosing = enclosing_sensors(lines)
  var sorted = Sorted {}, around = Around(lines)
  for at, row in take rows {
    line = lines[at]
    match (line.is_stray, line.has_digits) {
      // A stray with digits costs every sensor that has lines both above and below it.
      (true, true) if not around.is_empty() => sorted.slips.push(around.lose_all(row))

      // One without, such as a repeated heading, is a bad line of the one sensor that encloses it.
      (true, false) if enclosing.get(at) is some(sensor) => sorted.give(sensor, row)

      // Any other line is its own name's, and a stray is then reported as a table that's no good.
      else => sorted.give(line.name, row)
    }

    if line.has_digits and not line.is_stray { around.pass(line.name, at) }
  }

  sorted.lost = take around.lost
  sorted
}

fn Sorted.give(edit self, sensor: Str, take row: Row) {
  @by_sensor.get_or_insert(sensor, []).push(row)
}

fn lines_of(rows: [Row], column: Column) -> List<Line> {
  known = Set.of(rows.filter(row => points.is_readable(row.cells, column)).map(row => row.cells[0]))
  longest = known.keys().map(name => name.size).max() else 0
  names = rows.map(row => name_of(row.cells, column, known, longest))

  var uses = Map<Text, Int>()
  for name in names { uses.get_or_insert(name, 0) += 1 }
  List.filled_by(rows.size, at => Line {
    name: names[at],
    is_stray: names[at].is_empty() or uses.get(names[at]) == 1,
    has_digits: rows[at].has_digits(),
  })
}

// A damaged line may have been split in the wrong places, so that its first cell isn't a name. It
// belongs to the longest known name that it begins with.
fn name_of(row: [Text], column: Column, known: Set<Text>, longest: Int) -> Text {
  if known.has(row[0]) { return row[0] }

  // The line “,2,4” has lost its name, and doesn't belong to a sensor that's called 2.
  if points.lacks_only_name(row, column) { return "" }

  line = "{row.join(",")},"
  rest = line[line.bytes.skip(0, punctuation)..]
  for end in reverse 0..min(rest.size, longest + 1) {
    if punctuation.has(rest[end]) and known.has(rest[..end]) { return rest[..end] }
  }

  row[0]
}

// By position, each stray whose nearest lines above and below, strays aside, are one sensor's.
fn enclosing_sensors(lines: [Line]) -> Map<Size, Text> {
  var enclosing = Map<Size, Text>(), above: Size? = none
  for at, line in lines {
    if line.is_stray { continue }
    if above is some(start) and lines[start].name == line.name {
      for stray in start + 1..at { enclosing[stray] = line.name }
    }

    above = at
  }

  enclosing
}

// The sensors that have lines with digits both above and below the line in hand.
type Around {
  last_positions: Map<Text, Size>,
  all: Set<Text> = Set(),
  not_yet_lost: Set<Text> = Set(),
  lost: Set<Text> = Set(),
}

fn Around.new(lines: [Line]) -> Around {
  var last_positions = Map<Text, Size>()
  for at, line in lines {
    if line.has_digits and not line.is_stray { last_positions[line.name] = at }
  }

  Around { last_positions }
}

fn Around.is_empty(self) -> Bool { @all.size == 0 }

fn Around.pass(edit self, sensor: Str, at: Size) {
  if @last_positions.get(sensor) == at {
    _ = @all.swap_remove(sensor)
    _ = @not_yet_lost.swap_remove(sensor)
  } else {
    @all.add(sensor)
    if not @lost.has(sensor) { @not_yet_lost.add(sensor) }
  }
}

fn Around.lose_all(edit self, take row: Row) -> Slip {
  newly_lost = replace(edit @not_yet_lost, Set()).keys()
  for sensor in newly_lost { @lost.add(sensor) }
  named_above = @all.size - newly_lost.size
  if named_above > most_named_again {
    return Slip { row, to_name: newly_lost.sorted(), named_above }
  }

  Slip { row, to_name: @all.keys().sorted(), named_above: 0 }
}
