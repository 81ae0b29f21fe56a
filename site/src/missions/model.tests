// A slow model of the exports, written from README.md. It shares no code with the program.
import ./drawn { Mission }

type Outcome = kept(orbit: Int, slice: Int, temperature: Int) | dropped(why: Text)

// The rows of the curves' file, below its heading.
pub fn curves(mission: Mission) -> List<Text> { curves_in(mission, "") }

pub fn mode_curves(mission: Mission) -> List<Text> {
  modes_of(mission).flat_map(mode => curves_in(mission, mode).map(row => "{mode},{row}"))
}

// Here and below, a blank mode stands for the overall curve.
fn curves_in(mission: Mission, mode: Str) -> List<Text> {
  var rows = List<Text>()
  count = mission.settings.slices
  for sensor in sensors_of(mission) {
    outcomes = outcomes_in(mission, sensor, mode)
    for slice in 1..=count {
      edges = [slice - 1, slice]
      degrees = edges.map(edge => decimal(nearest(36_000 * edge, count), 2))
      minutes = edges.map(edge => decimal(nearest(period(mission) * edge, count * 600), 2))
      var row = "{sensor},{slice},{(degrees + minutes).join(",")},{figures(outcomes, slice)}"
      if mission.settings.smoothing != 1 {
        row.add(",{smoothed(mission, outcomes, slice).map(one => decimal(one, 3)) else ""}")
      }

      rows.push(row)
    }
  }

  rows
}

// The rows of the samples' file, with times in milliseconds, and without the column of copies.
pub fn fates(mission: Mission) -> List<Text> {
  var rows = List<Text>()
  for sensor in sensors_of(mission) {
    for time in times_of(mission, sensor) {
      counts = agreed(mission, sensor, time).map(known => "{known}") else ""
      fate = match outcome(mission, sensor, time) {
        :kept(orbit, slice, temperature) => "kept,{orbit},{slice},{decimal(temperature, 3)}"
        :dropped(why) => "{why},,,"
      }

      rows.push("{sensor},{time},{counts},{fate}")
    }
  }

  rows
}

// How many orbits are left out that the engineer didn't untick.
pub fn left_out_unasked(mission: Mission) -> Int {
  var count = 0
  for at in 1..mission.entries.size {
    (start, end) = (mission.entries[at - 1], mission.entries[at])
    if clicked(mission, start, end) is none and not is_folded(mission, start, end) { count += 1 }
  }

  count
}

pub fn correlation(mission: Mission) -> List<Text> {
  var rows = List<Text>()
  for mode in [Text("")] + modes_of(mission) {
    for sensor in sensors_of(mission) {
      orbits = folded_in(mission, mode).size
      off_table = outcomes_in(mission, sensor, mode)
        .count(one => one == :dropped("outside the calibration table"))
      rows.push("{mode},{sensor},{orbits},{off_table},{judgment(mission, sensor, mode)}")
    }
  }

  rows
}

pub fn folded_in_no_mode(mission: Mission) -> Int {
  folded_in(mission, "").size - modes_of(mission).sum(mode => folded_in(mission, mode).size)
}

fn judgment(mission: Mission, sensor: Str, mode: Str) -> Text {
  (count, tolerance) = (mission.settings.slices, mission.settings.tolerance.units)
  prediction = mission.predictions.first_where(one => one.sensor == sensor and one.mode == mode)
    else return "0,,,,,{decimal(tolerance, 3)},no model"

  var differences = List<Int>(), worst = 0, worst_ms = 0
  outcomes = outcomes_in(mission, sensor, mode)
  for slice in 1..=count {
    ms = (2 * slice - 1) * period(mission) / (2 * count)
    predicted = convert(prediction.knots, ms) else continue
    measured = smoothed(mission, outcomes, slice) else continue
    difference = measured - predicted
    if differences.all(other => other.abs() < difference.abs()) {
      (worst, worst_ms) = (difference, ms)
    }

    differences.push(difference)
  }

  if differences.is_empty() { return "0,,,,,{decimal(tolerance, 3)},no data" }
  mean = differences.sum().sign() * nearest(differences.sum().abs(), differences.size)
  var rms = 0
  squares = differences.sum(difference => difference * difference)
  while (2 * rms + 1) * (2 * rms + 1) * differences.size <= 4 * squares { rms += 1 }

  is_over = differences.any(difference => difference.abs() > tolerance)
  verdict = if is_over { "fail" } else if differences.size < count { "partial" } else { "pass" }
  degrees = [mean, rms, worst].map(one => decimal(one, 3)).join(",")
  "{differences.size},{degrees},{decimal(nearest(worst_ms, 600), 2)},{decimal(tolerance, 3)},{verdict}"
}

fn modes_of(mission: Mission) -> List<Text> {
  Set.of(mission.log.map(change => change.mode)).keys().sorted()
}

fn mode_at(mission: Mission, time: Int) -> Text? {
  mission.log.filter(change => change.time <= time).max_by(change => change.time)?.mode
}

// The satellite has to be in the mode all the time, from the settling time before to the end.
fn folded_in(mission: Mission, mode: Str) -> List<(Int, Int)> {
  var found = List<(Int, Int)>()
  for at in 1..mission.entries.size {
    (start, end) = (mission.entries[at - 1], mission.entries[at])
    from = start - mission.settings.settling_minutes * 60_000
    times = mission.log.map(change => change.time).filter(time => from < time < end) + [from]
    is_in = mode.is_empty() or times.all(time => mode_at(mission, time) == mode)
    if is_in and is_folded(mission, start, end) { found.push((start, end)) }
  }

  found
}

fn outcomes_in(mission: Mission, sensor: Str, mode: Str) -> List<Outcome> {
  orbits = folded_in(mission, mode)
  times_of(mission, sensor)
    .filter(time => orbits.any(((start, end)) => start <= time < end))
    .map(time => outcome(mission, sensor, time))
}

fn sensors_of(mission: Mission) -> List<Text> {
  Set.of(mission.sent.map(one => one.sensor)).keys().sorted()
}

fn times_of(mission: Mission, sensor: Str) -> List<Int> {
  Set.of(mission.sent.filter(one => one.sensor == sensor).map(one => one.time)).keys().sorted()
}

fn agreed(mission: Mission, sensor: Str, time: Int) -> Int? {
  all = mission.sent.filter(one => one.time == time and one.sensor == sensor).map(one => one.counts)
  if all.min() == all.max() { all[0] } else { none }
}

// Orbits and slices count from 1.
fn outcome(mission: Mission, sensor: Str, time: Int) -> Outcome {
  counts = agreed(mission, sensor, time) else return :dropped("conflicting copies")
  knots = mission.knots.filter(knot => knot.sensor == sensor)
  if knots.is_empty() { return :dropped("no usable calibration table") }
  temperature = convert(knots, counts) else return :dropped("outside the calibration table")
  if is_stuck(mission, sensor, time, counts) { return :dropped("stuck sensor") }

  orbit = mission.entries.count(entry => entry <= time)
  if orbit == 0 or orbit == mission.entries.size { return :dropped("in no orbit") }
  (start, end) = (mission.entries[orbit - 1], mission.entries[orbit])
  if not is_folded(mission, start, end) { return :dropped("orbit left out") }

  var slice = 1
  while slice * (end - start) <= (time - start) * mission.settings.slices { slice += 1 }
  :kept(orbit, slice, temperature)
}

fn convert(knots: [drawn.Knot], input: Int) -> Int? {
  for at in 1..knots.size {
    (left, right) = (knots[at - 1], knots[at])
    if left.input <= input <= right.input {
      weighted = left.temperature * (right.input - input) + right.temperature * (input - left.input)
      return nearest(weighted, right.input - left.input)
    }
  }

  none
}

// The run is all that can be reached from this time without passing other counts.
fn is_stuck(mission: Mission, sensor: Str, time: Int, counts: Int) -> Bool {
  heard = times_of(mission, sensor).filter(other => agreed(mission, sensor, other) is not none)
  changes = heard.filter(other => agreed(mission, sensor, other) != counts)
  run = heard.filter(
    other => not changes.any(change => min(other, time) <= change <= max(other, time))
  )
  not mission.settings.trusted.has(sensor)
    and run.size >= mission.settings.stuck_samples
    and run[run.size - 1] - run[0] >= mission.settings.stuck_minutes * 60_000
}

// The clicks are played again, in the order that they were made.
fn clicked(mission: Mission, start: Int, end: Int) -> Bool? {
  var is_ticked: Bool? = none
  for choice in mission.settings.choices {
    moved = max((choice.start - start).abs(), (choice.end - end).abs())
    if moved / 60_000 < 10 { is_ticked = choice.is_folded }
  }

  is_ticked
}

fn is_folded(mission: Mission, start: Int, end: Int) -> Bool {
  if clicked(mission, start, end) is some(is_ticked) { return is_ticked }
  9 * period(mission) <= 10 * (end - start) <= 11 * period(mission)
}

fn period(mission: Mission) -> Int {
  if mission.settings.period_minutes is some(given) { return given.units * 60_000 / 1000 }
  entries = mission.entries
  middle(List.filled_by(entries.size - 1, at => entries[at + 1] - entries[at]))[0]
}

fn temperatures_in(outcomes: [Outcome], slice: Int) -> List<Int> {
  var found = List<Int>()
  for one in outcomes {
    if one is :kept(_, its_slice, temperature) and its_slice == slice { found.push(temperature) }
  }

  found
}

fn median_of(found: [Int]) -> Int { nearest(middle(found).sum(), middle(found).size) }

// It spreads out from the slice a step at a time, both ways round. An empty slice has none.
fn smoothed(mission: Mission, outcomes: [Outcome], slice: Int) -> Int? {
  if temperatures_in(outcomes, slice).is_empty() { return none }
  count = mission.settings.slices
  var taken = Set.of([slice]), left = slice, right = slice
  for _ in 1..mission.settings.smoothing by 2 {
    left = if left == 1 { count } else { left - 1 }
    right = if right == count { 1 } else { right + 1 }
    if [left, right].any(one => temperatures_in(outcomes, one).is_empty()) { continue }
    taken.add(left)
    taken.add(right)
  }

  median_of(taken.keys().flat_map(one => temperatures_in(outcomes, one)))
}

fn figures(outcomes: [Outcome], slice: Int) -> Text {
  found = temperatures_in(outcomes, slice)
  (some(low), some(high)) = (found.min(), found.max()) else return "0,,,"
  median = median_of(found)
  "{found.size},{decimal(low, 3)},{decimal(median, 3)},{decimal(high, 3)}"
}

// The one or two numbers that are left once the extremes have been taken off in pairs.
fn middle(numbers: [Int]) -> List<Int> {
  rising = numbers.sorted()
  if rising.size <= 2 { rising } else { middle(rising[1..rising.size - 1]) }
}

// A half is rounded up.
fn nearest(numerator: Int, denominator: Int) -> Int {
  below = numerator.floor_div(denominator)
  if 2 * numerator.floor_mod(denominator) < denominator { below } else { below + 1 }
}

pub fn decimal(units: Int, places: Int) -> Text {
  scale = 10.pow(places)
  sign = if units < 0 { "-" } else { "" }
  "{sign}{units.abs() / scale}.{(units.abs() % scale).zero_pad(places)}"
}
