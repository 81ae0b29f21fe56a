// Joins files of columns end to end, with trouble at their headings and between their lines.
import random { Rng }
import ../formats/dumps
import ./drawn { Sent, one_of }
import ./spelled

// `sent` is what the line really holds. It's clear if there's been no trouble since a good heading.
type Line { text: Text, sent: List<Sent> = [], is_clear: Bool = false }

const names: List<Text> = ["A", "B", "BATT", "RADIO", "+X", "3V3", "TC:12", "Tür"]

const digit_names: List<Text> = [
  "3V3_REG", "5V", "1.8V", "1T1", "2Z", "01:TEMP", "1E", "7FF", "4_2", "12[V]",
]

const other_words_for_time: List<Text> = ["met", "t", "GPS time", "SCET", "tme"]
const messages: List<Text> = ["lost lock", "lost lock on A", "no carrier, retrying", "EOF"]
const messages_like_headings: List<Text> = ["time sync lost", "UTC offset", "Date: not set yet"]

// The files are equally wide, since lines of another width would be refused anyway.
fn draw(edit rng: Rng) -> List<Line> {
  var lines = List<Line>()
  width = rng.between(2, 4)
  for _ in 0..rng.between(2, 4) {
    sensors = if rng.chance(0.5) {
      rng.sample(names, width)
    } else {
      rng.sample(digit_names, width)
    }

    add_file(edit rng, edit lines, sensors)
  }

  lines
}

fn add_file(edit rng: Rng, edit lines: List<Line>, sensors: [Text]) {
  between = spelled.separator(edit rng)
  var is_clear = lines.is_empty() or rng.chance(0.4)
  if is_clear {
    lines.push(Line { text: "time{between}{sensors.join(between)}" })
  } else {
    add_bad_heading(edit rng, edit lines, between, sensors.join(between))
  }

  for _ in 0..rng.between(1, 4) {
    if rng.chance(0.15) {
      lines.push(Line { text: message(edit rng, between) })
      is_clear = false
    }

    seconds = lines.size
    sent = sensors.map(sensor => Sent { sensor, time: seconds * 1000, counts: rng.below(4096) })
    counts = sent.map(one => spelled.counts(edit rng, one.counts))
    lines.push(Line { text: "{seconds}{between}{counts.join(between)}", sent, is_clear })
  }
}

fn add_bad_heading(edit rng: Rng, edit lines: List<Line>, between: Str, columns: Str) {
  strays: List<Text> = ["\"", ",", ";", "\t", " ", "x"]
  at = rng.below(4)
  start = match rng.below(5) {
    0 => one_of(edit rng, other_words_for_time) + between
    1 => "{"time"[..at]}{one_of(edit rng, strays)}{"time"[at..]}{between}"
    2 => Text("time")
    3 => Text(between)
    else => "{lines.pop()?.text else ""}time{between}"
  }

  lines.push(Line { text: start + columns })
}

// In a file that's separated by spaces, "time sync lost" is a perfectly good heading.
fn message(edit rng: Rng, between: Str) -> Text {
  one_of(
    edit rng,
    if between.starts_with(" ") { messages } else { messages + messages_like_headings },
  )
}

fn read_from(contents: dumps.Contents, line: Int) -> List<Sent> {
  var found = List<Sent>()
  for sensor, received in contents.by_sensor {
    for one in received {
      if one.line == line {
        found.push(Sent { sensor, time: one.time, counts: one.counts })
      }
    }
  }

  found
}

test "each line of counts goes to its own sensors, or else is reported" (seed: Int) {
  var rng = random.new(seed)
  lines = draw(edit rng)
  contents = dumps.read(lines.map(line => line.text).join("\n"), 0)
  for at, line in lines {
    found = read_from(contents, at + 1)
    if contents.problems.any(problem => problem.line == at + 1) {
      expect found.is_empty() and not line.is_clear
    } else {
      expect found.sorted_by(one => one.sensor[..]) == line.sent.sorted_by(one => one.sensor[..])
    }
  }
}

fn line_of_samples(edit rng: Rng, between: Str, width: Int) -> Text {
  counts = List.filled_by(width, _ => {
    if rng.chance(0.2) { "NaN" } else { spelled.counts(edit rng, rng.between(-999, 4095)) }
  })

  "{spelled.instant(edit rng, rng.below(2_000_000_000_000))}{between}{counts.join(between)}"
}

test "a line of samples that's cut short, or run into the next, costs only itself" (seed: Int) {
  var rng = random.new(seed)
  (between, width) = (spelled.separator(edit rng), rng.between(1, 4))
  sensors = rng.sample(names + digit_names, width)
  whole = line_of_samples(edit rng, between, width)
  damaged = if rng.chance(0.5) {
    Text(whole[..rng.below(whole.size)])
  } else {
    whole + one_of(edit rng, ["", "\u{feff}"]) + line_of_samples(edit rng, between, width)
  }

  below = "5{"{between}7".repeat(width)}"
  contents = dumps.read("time{between}{sensors.join(between)}\n{damaged}\n{below}", 0)
  expect contents.problems.all(problem => problem.line == 2)
  expect read_from(contents, 3).map(one => one.sensor).sorted() == sensors.sorted()
}
