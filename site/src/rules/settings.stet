// How the engineer has set the pipeline up. It's saved in the browser.
import json { Json }
import ./comparison { Tolerance }
import ./modes { SettlingMinutes }
import ./orbits { Orbit, PeriodMinutes, SliceCount }
import ./smoothing { Smoothing }
import ./stuck
import ./ticks { Choice, chosen, is_near }

// `trusted` names the sensors that are never masked. `choices` has the latest last.
pub data Settings {
  slices: SliceCount = 72,
  stuck_samples: stuck.RunSamples = 8,
  stuck_minutes: stuck.RunMinutes = 15,
  trusted: List<Text> = [],
  choices: List<Choice> = [],
  period_minutes: PeriodMinutes? = none,
  settling_minutes: SettlingMinutes = 0,
  tolerance: Tolerance = 5,
  smoothing: Smoothing = 1,
}

pub Settings is Json

pub fn Settings.choose(edit self, orbit: Orbit, is_folded: Bool) {
  claim chosen(@choices, orbit) == is_folded
  claim every other: Orbit {
    if is_near(other, orbit.start, orbit.end) {
      chosen(@choices, other) == is_folded
    } else {
      chosen(@choices, other) == chosen(old @choices, other)
    }
  }

  claim identical(self, Settings { ..old self, choices: @choices })

  // A choice whose ends differ at all has to stay, since it reaches orbits that this one doesn't.
  @choices.retain(choice => choice.start != orbit.start or choice.end != orbit.end)
  @choices.push(Choice { start: orbit.start, end: orbit.end, is_folded })
}

pub fn Settings.trust(edit self, sensor: Str, is_trusted: Bool) {
  claim @trusted.has(sensor) == is_trusted
  claim every other: Text {
    other == sensor or @trusted.has(other) == (old @trusted).has(other)
  }

  claim identical(self, Settings { ..old self, trusted: @trusted })

  @trusted.retain(name => name != sensor)
  if is_trusted { @trusted.push(sensor) }
}

pub fn Settings.stuck_rule(self, sensor: Str) -> stuck.Rule? {
  if @trusted.has(sensor) { return none }
  stuck.Rule { samples: @stuck_samples, minutes: @stuck_minutes }
}
