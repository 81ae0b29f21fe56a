// A day of telemetry from the made-up satellite, with one of each kind of trouble in it.
import random
import ../formats/show
import ../sources { Dump, Sources }
import ./satellite { Part, period_seconds, shadow_seconds }

const first_entry_seconds = 1_799_107_860
const orbit_count = 15
const missed_entry = 10

// The dumps are out of order, most of them overlap, and there's a gap between two.
pub fn sources() -> Sources {
  Sources {
    dumps: [
      dump("Troll 12:40", 330, 748, damaged: [352, 353, 371]),
      dump("Svalbard 06:52", -25, 400),
      dump("Svalbard 00:15", 1040, 1444, damaged: [1077]),
      dump("Inuvik 18:55", 790, 1124),
    ],
    calibration: calibration(),
    shadows: shadows(),
    model: model(),
  }
}

fn time_at(seconds: Int) -> Text { show.iso_time((first_entry_seconds + seconds) * 1000) }

// The times are minutes after the first entry. At each that's `damaged`, one bit is flipped.
fn dump(name: Str, from: Int, to: Int, damaged: [Int] = []) -> Dump {
  var text = "time,{Part.all.map(part => Text(part.label)).join(",")}\n"
  for minute in from..to {
    text.add(time_at(minute * 60))
    for part in Part.all {
      flip = if damaged.has(minute) and minute % 2 == Int(part) { 256 } else { 0 }
      text.add(if counts_at(part, minute) is some(counts) { ",{counts ^ flip}" } else { "," })
    }

    text.add("\n")
  }

  Dump { id: name, name, text }
}

fn counts_at(part: Part, minute: Int) -> Int? {
  match part {
    // The camera is switched off for most of each shadow.
    :camera if 420 < (minute * 60).floor_mod(period_seconds) < 1800 => none
    // A loose wire reads as full scale.
    :array if 612 <= minute < 616 => 4095
    :star_tracker if 455 <= minute < 590 => measured(part, 455)
    :star_tracker if 1230 <= minute < 1275 => measured(part, 1230)
    :array if 205 <= minute < 245 => measured(part, 205)
    else => measured(part, minute)
  }
}

// The noise depends only on the part and the minute, so dumps agree where they overlap.
fn measured(part: Part, minute: Int) -> Int {
  var noise = random.new(minute * Part.all.size + Int(part))
  satellite.counts_for(part.celsius_at(minute * 60)) + noise.below(9) - 4
}

fn calibration() -> Text {
  var text = "sensor,counts,celsius\n"
  for part in Part.all {
    for celsius in part.least..=part.most by 10 {
      text.add("{part.label},{satellite.counts_for(F64(celsius))},{celsius}\n")
    }
  }

  text
}

fn shadows() -> Text {
  var text = "entry,exit\n"
  for orbit in 0..=orbit_count {
    if orbit == missed_entry { continue }
    entry = orbit * period_seconds
    text.add("{time_at(entry)},{time_at(entry + shadow_seconds)}\n")
  }

  text
}

// The model is a little too cold, and doesn't swing quite far enough.
fn model() -> Text {
  var text = "sensor,minutes,celsius\n"
  for part in Part.all {
    for seconds in 0..=period_seconds by 132 {
      celsius = part.cold + 0.96 * (part.steady_celsius_at(seconds) - part.cold) - 0.5
      text.add("{part.label},{show.ratio(seconds, 60)},{celsius.to_fixed(2)}\n")
    }
  }

  text
}
