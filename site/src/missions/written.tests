// Writes a mission out as the texts that an engineer would paste.
import random { Rng }
import ./drawn { Mission, Sent, one_of }
import ./model { decimal }
import ./spelled { Sheet }

pub data Pasted { dumps: List<Text>, calibration: Text, shadows: Text }

// One dump, with everything once and in order.
pub fn plainly(mission: Mission) -> Pasted {
  samples = mission.sent.map(one => "{decimal(one.time, 3)},{one.sensor},{one.counts}")
  knots = mission.knots.map(knot => "{knot.sensor},{knot.input},{decimal(knot.temperature, 3)}")
  Pasted {
    dumps: [samples.join("\n")],
    calibration: knots.join("\n"),
    shadows: (mission.false_entries + mission.entries).map(entry => decimal(entry, 3)).join("\n"),
  }
}

// Where one copy of a sample was written. Dumps and lines count from 1.
pub data Origin { sent: Sent, dump: Int, line: Int }

type Dump { number: Int, sheet: Sheet = Sheet {}, origins: List<Origin> = [] }

// Overlapping dumps, each of which is a few files end to end. Everything is shuffled, and may be
// repeated.
pub fn untidily(edit rng: Rng, mission: Mission) -> (Pasted, List<Origin>) {
  var files = List.filled(rng.between(1, 6), List<Sent>())
  for one in jumbled(edit rng, mission.sent) { files[rng.below(files.size)].push(one) }

  var dumps = List.filled_by(rng.between(1, 4), at => Dump { number: at + 1 })
  for file in files {
    edit dump = dumps[rng.below(dumps.size)]
    if rng.chance(0.5) { dump.add_lines(edit rng, file) } else { dump.add_columns(edit rng, file) }
  }

  pasted = Pasted {
    dumps: dumps.map(dump => dump.sheet.text),
    calibration: calibration(edit rng, mission),
    shadows: shadows(edit rng, mission),
  }

  (pasted, dumps.flat_map(dump => dump.origins))
}

fn jumbled<T: Copy>(edit rng: Rng, items: [T]) -> List<T> {
  var all = List<T>()
  for item in items {
    for _ in 0..rng.between(1, 3) { all.push(item) }
  }

  rng.shuffle(edit all)
  all
}

fn Dump.add_lines(edit self, edit rng: Rng, sent: [Sent]) {
  between = spelled.separator(edit rng)
  if @sheet.lines > 0 or rng.chance(0.5) {
    heading: List<Text> = [time_heading(edit rng), one_of(edit rng, ["sensor", "Channel"]), "raw"]
    @sheet.add_row(edit rng, heading, between)
  }

  for one in sent {
    cells = [spelled.instant(edit rng, one.time), one.sensor, spelled.counts(edit rng, one.counts)]
    @add_samples(edit rng, cells, between, [one])
  }
}

fn Dump.add_columns(edit self, edit rng: Rng, sent: [Sent]) {
  between = spelled.separator(edit rng)
  names = Set.of(sent.map(one => one.sensor)).keys()
  @sheet.add_row(edit rng, [time_heading(edit rng)] + names, between)
  for row in in_rows(sent) {
    var cells: List<Text> = [spelled.instant(edit rng, row[0].time)]
    for name in names {
      cells.push(match row.first_where(one => one.sensor == name) {
        some(one) => spelled.counts(edit rng, one.counts)
        none => if between.starts_with(" ") or rng.chance(0.3) { "NaN" } else { "" }
      })
    }

    @add_samples(edit rng, cells, between, row)
  }
}

fn Dump.add_samples(edit self, edit rng: Rng, cells: [Text], between: Str, row: [Sent]) {
  @sheet.add_row(edit rng, cells, between)
  for sent in row {
    @origins.push(Origin { sent, dump: @number, line: @sheet.lines })
  }
}

// A row has one time, and at most one sample of each sensor.
fn in_rows(sent: [Sent]) -> List<List<Sent>> {
  var rows = List<List<Sent>>()
  for one in sent {
    at = rows.find_where(
      row => row.all(other => other.time == one.time and other.sensor != one.sensor)
    )
    if at is some(found) { rows[found].push(one) } else { rows.push([one]) }
  }

  rows
}

fn time_heading(edit rng: Rng) -> Text {
  one_of(edit rng, ["time", "UTC", "Timestamp", "time_utc"])
}

fn calibration(edit rng: Rng, mission: Mission) -> Text {
  var sheet = Sheet {}
  if rng.chance(0.5) { sheet.add_row(edit rng, ["sensor", "counts", "°C"], ",") }
  for knot in jumbled(edit rng, mission.knots) {
    counts = spelled.counts(edit rng, knot.input)
    temperature = spelled.temperature(edit rng, knot.temperature)
    between = spelled.separator(edit rng)
    sheet.add_row(edit rng, [knot.sensor, counts, temperature], between)
  }

  sheet.text
}

fn shadows(edit rng: Rng, mission: Mission) -> Text {
  var sheet = Sheet {}
  if rng.chance(0.5) { sheet.add_row(edit rng, ["entry", "exit"], ",") }
  for entry in jumbled(edit rng, mission.false_entries + mission.entries) {
    var cells: List<Text> = [spelled.instant(edit rng, entry)]
    if rng.chance(0.5) { cells.push(spelled.instant(edit rng, entry + 200_000)) }
    between = spelled.separator(edit rng)
    sheet.add_row(edit rng, cells, between)
  }

  sheet.text
}

pub fn mode_log(edit rng: Rng, mission: Mission) -> Text {
  var sheet = Sheet {}
  if rng.chance(0.5) { sheet.add_row(edit rng, ["time", "mode"], ",") }
  for change in jumbled(edit rng, mission.log) {
    (time, between) = (spelled.instant(edit rng, change.time), spelled.separator(edit rng))
    sheet.add_row(edit rng, [time, change.mode], between)
  }

  sheet.text
}

pub fn predictions(edit rng: Rng, mission: Mission) -> Text {
  var rows = List<List<Text>>(), sheet = Sheet {}
  for one in mission.predictions {
    for knot in one.knots {
      rows.push([one.sensor, "{knot.input / 60_000}", decimal(knot.temperature, 3), one.mode])
    }
  }

  for row in jumbled(edit rng, rows) {
    between = spelled.separator(edit rng)
    sheet.add_row(edit rng, row, between)
  }

  sheet.text
}
