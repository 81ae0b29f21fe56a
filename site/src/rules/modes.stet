// Decides which operating mode each orbit is in, if any.
import ./orbits { Orbit }
import ./units { Instant, ms_per_minute }

pub type SettlingMinutes = Int where 0 <= it <= 100_000

// One line of the log. It may only repeat the mode that the satellite is already in.
pub data Line { time: Instant, mode: Text }

pub type ModeLog { pub readonly lines: List<Line> }
  claim every later in 0..@lines.size {
    every earlier in 0..later { @lines[earlier].time < @lines[later].time }
  }

pub fn ModeLog.empty() -> ModeLog { ModeLog { lines: [] } }

// The lines may come in any order, and one that's given twice counts once.
pub fn ModeLog.of(given: [Line]) -> ModeLog? {
  // A log is refused just when it has two modes at one instant.
  claim (result is none) == any a in given {
    any b in given { a.time == b.time and a.mode != b.mode }
  }

  claim if result is some(log) {
    every line: Line { log.lines.has(line) == given.has(line) }
  }

  var lines = Set.of(given).keys()
  lines.sort_by(line => line.time)
  for at in 1..lines.size {
    if lines[at - 1].time == lines[at].time { return none }
  }

  ModeLog { lines }
}

pub fn ModeLog.names(self) -> List<Text> {
  claim every name: Text {
    result.has(name) == any line in @lines { line.mode == name }
  }

  claim every later in 0..result.size {
    every earlier in 0..later { result[earlier] < result[later] }
  }

  Set.of(@lines.map(line => line.mode)).keys().sorted()
}

// The mode was logged early enough to settle, and no other was from then until the orbit ended.
spec fn is_in(orbit: Orbit, mode: Text, lines: [Line], settling: Int) -> Bool {
  any line in lines {
    line.mode == mode and line.time + settling * 60_000 <= orbit.start and every other in lines {
      other.mode == mode or other.time < line.time or orbit.end <= other.time
    }
  }
}

// Returns each orbit's mode.
pub fn ModeLog.assign(self, all: [Orbit], settling: SettlingMinutes) -> List<Text?> {
  claim result.size == all.size

  // An orbit gets a mode just when it's in it, so it can't be in two.
  claim every at, orbit in all {
    every mode: Text { (result[at] == mode) == is_in(orbit, mode, @lines, settling) }
  }

  // No mode gets an orbit that was partly flown in another, or is still settling from one.
  claim every at, orbit in all {
    every line in @lines {
      if result[at] is some(mode) and orbit.start - settling * 60_000 <= line.time < orbit.end {
        line.mode == mode
      }
    }
  }

  changes = @without_repeats()

  // Repeating the current mode changes nothing.
  prove every orbit in all {
    every mode: Text {
      is_in(orbit, mode, changes.lines, settling) == is_in(orbit, mode, @lines, settling)
    }
  }

  all.map(orbit => changes.mode_of(orbit, settling))
}

fn ModeLog.without_repeats(self) -> ModeLog {
  claim every at in 1..result.lines.size { result.lines[at - 1].mode != result.lines[at].mode }
  claim are_changes_of(result.lines, @lines)

  var lines = List<Line>()
  for line in @lines {
    if lines.last()?.mode != line.mode { lines.push(line) }
  }

  ModeLog { lines }
}

// Each change is one of the lines, and each line has the mode of the latest change up to it.
spec fn are_changes_of(changes: [Line], lines: [Line]) -> Bool {
  changes.all(change => lines.has(change)) and every line in lines {
    any change in changes {
      change.mode == line.mode
        and change.time <= line.time
        and every other in changes { other.time <= change.time or line.time < other.time }
    }
  }
}

fn ModeLog.mode_of(self, orbit: Orbit, settling: SettlingMinutes) -> Text? {
  proved require every at in 1..@lines.size { @lines[at - 1].mode != @lines[at].mode }
  claim every mode: Text { (result == mode) == is_in(orbit, mode, @lines, settling) }

  begun = @lines.partition_point(line => line.time < orbit.end)
  if begun == 0 { return none }
  latest = @lines[begun - 1]
  if latest.time + settling * ms_per_minute <= orbit.start { latest.mode } else { none }
}

// Counts the folded orbits in one mode, or in none. `left_out` has the positions that aren't
// folded.
pub fn count_folded(wanted: Text?, orbit_modes: [Text?], left_out: Set<Size>) -> Int {
  claim result == range_list(0, orbit_modes.size)
    .count(at => orbit_modes[at] == wanted and not left_out.has(at))

  var count = 0
  for at, mode in orbit_modes {
    if mode == wanted and not left_out.has(at) { count += 1 }
  }

  count
}
