// Mixes several sensors' tables or models line by line, and damages a few of the names.
import random { Rng }
import ../formats/tables
import ./drawn { one_of }
import ./spelled

// A line has no name if it's blank or has a slip. Its point is at `at`, and lies on a curve.
type Line { name: Text?, at: Int, text: Text }

// Two are also the counts or minutes of a point, and come first on a line whose name is blank.
const sensors: List<Text> = ["A", "B", "BATT", "3V3", "2", "3"]

// Each sensor's points are in order, and at least two of them keep their name.
fn draw(edit rng: Rng) -> List<Line> {
  var turns = rng.sample(sensors, rng.between(1, 4)).flat_map(name => List.filled(5, name))
  if rng.chance(0.7) { rng.shuffle(edit turns) }
  damaged = List.filled_by(rng.between(1, 3), _ => rng.below(turns.size))
  List.filled_by(turns.size, line => {
    name = turns[line]
    at = turns[..line].count(other => other == name)
    is_damaged = damaged.has(line)
    slip = one_of(edit rng, [Text(""), "{name.lower_ascii()}_{line}"])
    cells = [if is_damaged { slip } else { name }, "{at}", "{at * at}"]
    between = if slip.is_empty() {
      one_of(edit rng, [",", ";", "\t"])
    } else {
      spelled.separator(edit rng)
    }

    Line { name: if is_damaged { none } else { name }, at, text: cells.join(between) }
  })
}

fn is_around(lines: [Line], at: Int, sensor: Str) -> Bool {
  lines[at].name is none
    and lines[..at].any(line => line.name == sensor)
    and lines[at..].any(line => line.name == sensor)
}

test "a table or model that's used has no hole, however the lines are mixed" (seed: Int) {
  var rng = random.new(seed)
  text = draw(edit rng).map(line => line.text).join("\n")
  for _, found in tables.read_calibration(text).by_sensor {
    for at in found.first_input()..=found.last_input() {
      expect found.temperature_at(at) == at * at * 1000
    }
  }

  for _, by_mode in tables.read_model(text).by_sensor {
    for _, found in by_mode {
      for at in found.first_input() / 60_000..=found.last_input() / 60_000 {
        expect found.temperature_at(at * 60_000) == at * at * 1000
      }
    }
  }
}

test "a damaged name costs just the sensors around it, and its report names them" (seed: Int) {
  var rng = random.new(seed)
  lines = draw(edit rng)
  found = tables.read_calibration(lines.map(line => line.text).join("\n"))
  for sensor in sensors {
    if lines.all(line => line.name != sensor) { continue }
    var is_lost = false
    for at in 0..lines.size {
      if not is_around(lines, at, sensor) { continue }
      is_lost = true
      report = found.problems.first_where(problem => problem.line == at + 1)?.message else ""
      expect (report.cut_text(" for ").1 else "").replace(",", "").words().list().has(sensor)
    }

    expect found.by_sensor.has(sensor) != is_lost
  }
}
