// A table of temperatures, which is read along straight lines between its points and never past
// its ends.
import ./units { Counts, Millidegrees }

// Counts in a calibration table, or milliseconds after shadow entry in a thermal model.
pub type Input = Counts

pub data Point { input: Input, temperature: Millidegrees }

pub type Fault = too_few_points | two_temperatures(input: Input)

pub type Table { pub readonly points: List<Point> }
  claim @points.size >= 2
  claim every later in 0..@points.size {
    every earlier in 0..later { @points[earlier].input < @points[later].input }
  }

// The points may come in any order, and one that's given twice counts once.
pub fn Table.new(given: [Point]) -> Table fails Fault {
  // A table is refused just when it gives one input two temperatures, or hasn't two inputs.
  spec is_ambiguous = any a in given {
    any b in given { a.input == b.input and a.temperature != b.temperature }
  }

  spec has_two_inputs = any a in given {
    any b in given { a.input != b.input }
  }

  claim succeeds == (has_two_inputs and not is_ambiguous)
  claim if fails :too_few_points { not has_two_inputs }
  claim if fails :two_temperatures(input) {
    any a in given {
      any b in given {
        a.input == input and b.input == input and a.temperature != b.temperature
      }
    }
  }

  claim if succeeds {
    every point in given { result.points.has(point) }
  }

  claim if succeeds {
    every point in result.points { given.has(point) }
  }

  var points = Set.of(given).keys()
  points.sort_by(point => point.input)
  for at in 1..points.size {
    if points[at - 1].input == points[at].input { fail Fault.two_temperatures(points[at].input) }
  }

  if points.size < 2 { fail Fault.too_few_points }
  Table { points }
}

pub fn Table.first_input(self) -> Input { @points[0].input }

pub fn Table.last_input(self) -> Input { @points[@points.size - 1].input }

pub fn Table.temperature_at(self, input: Int) -> Millidegrees? {
  // There's an answer just when the table has a point on each side of the input, or at it.
  claim (result is not none)
    == (@points.any(point => point.input <= input) and @points.any(point => point.input >= input))
  claim every point in @points {
    if point.input == input { result == point.temperature }
  }

  claim every at in 1..@points.size {
    if @points[at - 1].input < input < @points[at].input {
      result == interpolate(@points[at - 1], @points[at], input)
    }
  }

  // Nobody is given a temperature that's colder or hotter than all that were calibrated.
  claim if result is some(found) {
    @points.any(point => point.temperature <= found)
      and @points.any(point => point.temperature >= found)
  }

  if input < @first_input() or input > @last_input() { return none }
  above = @points.partition_point(point => point.input < input)
  if @points[above].input == input { return @points[above].temperature }
  interpolate(@points[above - 1], @points[above], input)
}

fn interpolate(below: Point, above: Point, input: Int) -> Millidegrees {
  require below.input < input < above.input
  claim min(below.temperature, above.temperature)
    <= result
    <= max(below.temperature, above.temperature)

  // The result is within half a thousandth of a degree of the straight line.
  spec width = above.input - below.input
  spec exact = below.temperature * (above.input - input) + above.temperature * (input - below.input)
  claim -width <= 2 * (result * width - exact) <= width

  run = above.input - below.input
  rise = (above.temperature - below.temperature) * (input - below.input)
  below.temperature + (2 * rise + run).floor_div(2 * run)
}

// A real sensor's table only rises or only falls, so a turn is probably a typing mistake.
pub fn Table.has_turn(self) -> Bool {
  temperatures = @points.map(point => point.temperature)
  not temperatures.is_sorted() and not temperatures.reversed().is_sorted()
}
