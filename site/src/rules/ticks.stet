// Which orbit a tick or an untick applies to, and so whether an orbit is folded.
import json { Json }
import ./orbits { Orbit, Orbits }
import ./units { Instant, ms_per_minute }

// It's half the shortest orbit, so that one choice can't apply to two.
const choice_reach = 10 * ms_per_minute

// The engineer's own decision about one orbit. It names both ends, so it outlasts a correction to
// the shadow entries, but lapses if a change to them makes that a different orbit.
pub data Choice { start: Instant, end: Instant, is_folded: Bool }
pub Choice is Json

fn Choice.is_about(self, orbit: Orbit) -> Bool {
  (@start - orbit.start).abs() < choice_reach and (@end - orbit.end).abs() < choice_reach
}

// Here and below, `choices` has the latest last.
pub fn folds(choices: [Choice], orbit: Orbit, period: Int) -> Bool {
  choices.last_where(choice => choice.is_about(orbit))?.is_folded else orbit.is_regular(period)
}

pub fn leaves_out_unasked(choices: [Choice], orbit: Orbit, period: Int) -> Bool {
  not folds(choices, orbit, period) and not choices.any(choice => choice.is_about(orbit))
}

// The rest states the rule for the claims, and shares nothing with the code above.

// Each of the orbit's ends is less than 10 minutes from where it was at the click.
pub spec fn is_near(orbit: Orbit, start: Int, end: Int) -> Bool {
  start - 600_000 < orbit.start < start + 600_000 and end - 600_000 < orbit.end < end + 600_000
}

// Whether the engineer wants this orbit folded, if they've said. The latest click wins.
pub spec fn chosen(choices: [Choice], orbit: Orbit) -> Bool? {
  choices.last_where(choice => is_near(orbit, choice.start, choice.end))?.is_folded
}

// A click changes no other orbit, even after the entries have been corrected.
pub proof fn click_reaches_one_orbit(orbits: Orbits, click: Choice) {
  claim every a in orbits.all {
    every b in orbits.all {
      if is_near(a, click.start, click.end) and is_near(b, click.start, click.end) { a == b }
    }
  }
}
