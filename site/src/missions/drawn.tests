// Draws small missions, in which copies conflict, sensors stick, and samples land on the edges of
// orbits, slices and tables. Times are in milliseconds, and temperatures in thousandths of a
// degree.
import random { Rng }
import ../rules/comparison { Tolerance }
import ../rules/orbits { PeriodMinutes }
import ../rules/settings { Settings }
import ../rules/smoothing { Smoothing }
import ../rules/ticks { Choice }

pub data Sent { sensor: Text, time: Int, counts: Int }

// Its input is counts in a calibration table, and milliseconds after entry in a model.
pub data Knot { sensor: Text, input: Int, temperature: Int }

pub data Change { time: Int, mode: Text }

// The mode is blank for the overall curve.
pub data Prediction { sensor: Text, mode: Text, knots: List<Knot> }

// The true entries are in order, and so are each sensor's knots. The false entries are pasted with
// them, and have to change nothing.
pub data Mission {
  sent: List<Sent> = [],
  knots: List<Knot> = [],
  entries: List<Int>,
  false_entries: List<Int> = [],
  log: List<Change> = [],
  predictions: List<Prediction> = [],
  settings: Settings,
}

// Some differ only by a capital, or by how they end, and one looks like a time of day.
const names: List<Text> = ["BATT", "BATT_2", "batt", "TC:12"]

const minute = 60_000

// One mission runs into 1970, and one into a new year.
const starts = [-5 * minute, 1_798_761_300_000, 1_799_145_000_250]

const periods: [PeriodMinutes; 5] = [40, 40, 40.001, 80, 20]

pub fn draw(edit rng: Rng) -> Mission {
  entries = draw_entries(edit rng)
  var mission = Mission { entries, settings: draw_settings(edit rng, entries) }
  for sensor in rng.sample(names, rng.between(1, 3)) {
    lowest = one_of(edit rng, [0, -4, 2040, 0xffff_ff00])
    mission.sent.append(draw_sent(edit rng, sensor, entries, lowest))
    if rng.chance(0.9) { mission.knots.append(draw_knots(edit rng, sensor, lowest)) }
  }

  mission.false_entries = draw_false_entries(edit rng, entries)
  if rng.chance(0.5) { mission.settings.period_minutes = one_of(edit rng, periods) }
  mission
}

const modes: List<Text> = ["HOT", "hot", "COLD_2"]
const tolerances: [Tolerance; 4] = [0, 30.5, 100, 100]

// The changes fall on the edges of orbits and of the settling time, and some models stop short.
pub fn add_modes(edit rng: Rng, edit mission: Mission) {
  mission.settings.settling_minutes = one_of(edit rng, [0, 0, 4, 40])
  mission.settings.tolerance = one_of(edit rng, tolerances)
  for _ in 0..rng.between(1, 5) {
    early = one_of(edit rng, [0, 0, 4, 40]) * minute + one_of(edit rng, [0, 0, 0, 1, -1])
    time = one_of(edit rng, mission.entries) - early
    if mission.log.any(change => change.time == time) { continue }
    mission.log.push(Change { time, mode: one_of(edit rng, modes) })
  }

  for sensor in names {
    for mode in rng.sample(modes + [Text("")], 3) {
      times = [one_of(edit rng, [0, 0, 10]), 15, one_of(edit rng, [30, 80, 80])]
      knots =
        times.map(at => Knot { sensor, input: at * minute, temperature: rng.between(-9000, 9000) })
      mission.predictions.push(Prediction { sensor, mode, knots })
    }
  }
}

const smoothings: [Smoothing; 8] = [3, 3, 5, 7, 9, 11, 13, 15]

// There may be fewer slices than the smoothing takes, just as many, or more.
pub fn add_smoothing(edit rng: Rng, edit mission: Mission) {
  mission.settings.smoothing = one_of(edit rng, smoothings)
  mission.settings.slices = rng.between(1, mission.settings.smoothing + 5)
}

// Each click was made while the entries were a little different, or just too different.
pub fn add_earlier_clicks(edit rng: Rng, edit mission: Mission) {
  moves = [0, 500, -500, 10 * minute - 1, 1 - 10 * minute, 10 * minute, -10 * minute]
  for _ in 0..rng.between(1, 8) {
    at = rng.between(1, mission.entries.size - 1)
    mission.settings.choices.push(Choice {
      start: mission.entries[at - 1] + one_of(edit rng, moves),
      end: mission.entries[at] + one_of(edit rng, moves),
      is_folded: rng.chance(0.5),
    })
  }
}

pub fn one_of<T: Copy>(edit rng: Rng, items: [T]) -> T { items[rng.below(items.size)] }

// Beside orbits of 40 minutes, one of 36 or 44 is only just regular.
fn draw_entries(edit rng: Rng) -> List<Int> {
  var entries: List<Int> = [one_of(edit rng, starts)]
  for at in 0..rng.between(1, 5) {
    length =
      one_of(edit rng, [40, 40, 40, 36, 44, 80]) * minute + one_of(edit rng, [0, 0, 0, 1, -1])
    entries.push(entries[at] + length)
  }

  entries
}

// Each comes less than 20 minutes after a true one.
fn draw_false_entries(edit rng: Rng, entries: [Int]) -> List<Int> {
  delays = [1, 2000, 3 * minute, 15 * minute, 20 * minute - 1]
  List.filled_by(rng.between(0, 6), _ => one_of(edit rng, entries) + one_of(edit rng, delays))
}

fn draw_settings(edit rng: Rng, entries: [Int]) -> Settings {
  var choices = List<Choice>()
  for at in 1..entries.size {
    if rng.chance(0.2) {
      choices.push(Choice { start: entries[at - 1], end: entries[at], is_folded: rng.chance(0.5) })
    }
  }

  Settings {
    slices: rng.between(1, 7),
    stuck_samples: rng.between(2, 4),
    stuck_minutes: rng.between(0, 4) * 4,
    trusted: rng.sample(names, 1),
    choices,
  }
}

fn draw_sent(edit rng: Rng, sensor: Str, entries: [Int], lowest: Int) -> List<Sent> {
  var times = Set<Int>()
  for _ in 0..rng.between(1, 25) {
    nudge = one_of(edit rng, [0, 0, 0, 1, -1])
    times.add(one_of(edit rng, entries) + rng.between(-5, 5) * 4 * minute + nudge)
  }

  var sent = List<Sent>(), counts = lowest
  for time in times.keys().sorted() {
    if rng.chance(0.6) { counts = lowest + rng.between(-1, 8) }
    sent.push(Sent { sensor, time, counts })
    if rng.chance(0.1) { sent.push(Sent { sensor, time, counts: counts + 1 }) }
  }

  sent
}

fn draw_knots(edit rng: Rng, sensor: Str, lowest: Int) -> List<Knot> {
  var knots = List<Knot>(), counts = lowest
  for _ in 0..rng.between(2, 4) {
    knots.push(Knot { sensor, input: counts, temperature: rng.between(-40_000, 60_000) })
    counts += rng.between(1, 6)
  }

  knots
}
