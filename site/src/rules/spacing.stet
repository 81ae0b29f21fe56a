// Decides which shadow entries are used, where some are too close together for all to be true.
import ./units { Instant, ms_per_minute }

pub const least_minutes = 20

// `passed_over` has each time that isn't used, with the one that was used in its place.
pub data Sifted { used: List<Instant> = [], passed_over: Map<Instant, Instant> = Map() }

// The times alone can't say which entry is true, so the earliest is used. They may come in any
// order, and one that's given twice counts once.
pub fn sift(entries: [Instant]) -> Sifted {
  // No entry is made up, and none is lost in silence.
  claim every time in result.used { entries.has(time) }
  claim every entry in entries { result.used.has(entry) != result.passed_over.has(entry) }

  // An entry is passed over just when it comes less than 20 minutes after one that's used.
  claim every later in 0..result.used.size {
    every earlier in 0..later { result.used[earlier] + 20 * 60_000 <= result.used[later] }
  }

  claim every time, used in result.passed_over {
    result.used.has(used) and used < time < used + 20 * 60_000
  }

  var sifted = Sifted {}
  times = entries.sorted()
  for at, time in times {
    invariant every used in sifted.used { times[..at].has(used) }
    invariant every done in times[..at] { sifted.used.has(done) or sifted.passed_over.has(done) }

    if sifted.used.last() is some(last) and time - last < least_minutes * ms_per_minute {
      if time > last { sifted.passed_over[time] = last }
    } else {
      sifted.used.push(time)
    }
  }

  sifted
}
