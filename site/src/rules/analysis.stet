// Runs the pipeline for every sensor, as the engineer has set it up.
import json { Json }
import ./comparison { Tolerance }
import ./fold { Smoothing }
import ./lookup { Table }
import ./modes { SettlingMinutes }
import ./orbits { Orbit, Orbits, PeriodMinutes, SliceCount }
import ./pipeline { Judged, Plan, Reason, Sensor }
import ./repeats { Received }
import ./stuck
import ./units { Instant, ms_per_minute }

// It's half the shortest orbit, so that one choice can't apply to two.
const choice_reach = 10 * ms_per_minute

// The engineer's own decision about one orbit. It names both ends, so it outlasts a correction to
// the shadow entries, but lapses if a change to them makes that a different orbit.
pub data Choice { start: Instant, end: Instant, is_folded: Bool }
pub Choice is Json

// `trusted` names the sensors that are never masked. `choices` has the latest last.
pub data Settings {
  slices: SliceCount = 72,
  stuck_samples: stuck.RunSamples = 8,
  stuck_minutes: stuck.RunMinutes = 15,
  trusted: List<Text> = [],
  choices: List<Choice> = [],
  period_minutes: PeriodMinutes? = none,
  settling_minutes: SettlingMinutes = 0,
  tolerance: Tolerance = 5,
  smoothing: Smoothing = 1,
}

pub Settings is Json

// Each of the orbit's ends is less than 10 minutes from where it was at the click.
spec fn is_near(orbit: Orbit, start: Int, end: Int) -> Bool {
  start - 600_000 < orbit.start < start + 600_000 and end - 600_000 < orbit.end < end + 600_000
}

// Whether the engineer wants this orbit folded, if they've said. The latest click wins.
spec fn chosen(choices: [Choice], orbit: Orbit) -> Bool? {
  choices.last_where(choice => is_near(orbit, choice.start, choice.end))?.is_folded
}

// A click changes no other orbit, even after the entries have been corrected.
pub proof fn click_reaches_one_orbit(orbits: Orbits, click: Choice) {
  claim every a in orbits.all {
    every b in orbits.all {
      if is_near(a, click.start, click.end) and is_near(b, click.start, click.end) { a == b }
    }
  }
}

pub fn Settings.choose(edit self, orbit: Orbit, is_folded: Bool) {
  claim chosen(@choices, orbit) == is_folded
  claim every other: Orbit {
    if is_near(other, orbit.start, orbit.end) {
      chosen(@choices, other) == is_folded
    } else {
      chosen(@choices, other) == chosen(old @choices, other)
    }
  }

  claim identical(self, Settings { ..old self, choices: @choices })

  // A choice whose ends differ at all has to stay, since it reaches orbits that this one doesn't.
  @choices.retain(choice => choice.start != orbit.start or choice.end != orbit.end)
  @choices.push(Choice { start: orbit.start, end: orbit.end, is_folded })
}

pub fn Settings.trust(edit self, sensor: Str, is_trusted: Bool) {
  claim @trusted.has(sensor) == is_trusted
  claim every other: Text {
    other == sensor or @trusted.has(other) == (old @trusted).has(other)
  }

  claim identical(self, Settings { ..old self, trusted: @trusted })

  @trusted.retain(name => name != sensor)
  if is_trusted { @trusted.push(sensor) }
}

fn Choice.is_about(self, orbit: Orbit) -> Bool {
  (@start - orbit.start).abs() < choice_reach and (@end - orbit.end).abs() < choice_reach
}

fn Settings.folds(self, orbit: Orbit, period: Int) -> Bool {
  @choices.last_where(choice => choice.is_about(orbit))?.is_folded else orbit.is_regular(period)
}

fn Settings.leaves_out_unasked(self, orbit: Orbit, period: Int) -> Bool {
  not @folds(orbit, period) and not @choices.any(choice => choice.is_about(orbit))
}

fn Settings.stuck_rule(self, sensor: Str) -> stuck.Rule? {
  if @trusted.has(sensor) { return none }
  stuck.Rule { samples: @stuck_samples, minutes: @stuck_minutes }
}

pub fn plan_for(entries: [Instant], settings: Settings) -> Plan {
  claim result.orbits == Orbits.between(entries) and result.slices == settings.slices
  claim result.given_period == settings.period_minutes and result.smoothing == settings.smoothing

  // The engineer's choice decides. Without one, an orbit is left out just when it's irregular.
  claim every at, orbit in result.orbits.all {
    result.period() is some(period)
      and result.left_out.has(at) != (chosen(settings.choices, orbit) else orbit.is_regular(period))
  }

  // An orbit that was unticked never comes back by itself: it takes a later tick.
  claim every at, orbit in result.orbits.all {
    every first, click in settings.choices {
      if not click.is_folded and is_near(orbit, click.start, click.end) {
        result.left_out.has(at) or any later, tick in settings.choices {
          later > first and tick.is_folded and is_near(orbit, tick.start, tick.end)
        }
      }
    }
  }

  // Whatever the other orbits are like, one that's far from a given period isn't folded unasked.
  claim every at, orbit in result.orbits.all {
    if settings.period_minutes is some(given) and chosen(settings.choices, orbit) is none {
      result.left_out.has(at) != orbit.is_regular(given.units * 60)
    }
  }

  // No orbit goes missing in silence: the engineer unticked it, or it's counted for the warning.
  claim result.left_out.size
    == result.orbits.all.count(orbit => chosen(settings.choices, orbit) == false)
      + left_out_unasked(result, settings)

  // However odd the entries are, the median never leaves every orbit out.
  claim if settings.choices.is_empty()
      and settings.period_minutes is none
      and not result.orbits.all.is_empty() {
    any at in 0..result.orbits.all.size { not result.left_out.has(at) }
  }

  var plan = Plan {
    orbits: Orbits.between(entries),
    slices: settings.slices,
    smoothing: settings.smoothing,
    given_period: settings.period_minutes,
  }

  period = plan.period() else return plan
  for at, orbit in plan.orbits.all {
    invariant every position in plan.left_out { position < at }
    invariant plan.left_out.size
      == plan.orbits.all[..at].count(done => chosen(settings.choices, done) == false)
        + plan.orbits.all[..at].count(done => settings.leaves_out_unasked(done, period))

    if not settings.folds(orbit, period) { plan.left_out.add(at) }
  }

  plan
}

// How many orbits the page left out by itself.
pub fn left_out_unasked(plan: Plan, settings: Settings) -> Int {
  period = plan.period() else return 0
  plan.orbits.all.count(orbit => settings.leaves_out_unasked(orbit, period))
}

// Each dump has what was received from each sensor. The sensors come back in order of name.
pub fn process_all(
  dumps: [Map<Text, List<Received>>],
  tables: Map<Text, Table>,
  plan: Plan,
  settings: Settings,
) -> List<Sensor> {
  // Each sensor that's in any dump appears once, and no other does.
  claim every dump in dumps {
    every name, _ in dump {
      any sensor in result { sensor.name == name }
    }
  }

  claim every sensor in result {
    any dump in dumps { dump.has(sensor.name) }
  }

  claim every later in 0..result.size {
    every earlier in 0..later { result[earlier].name < result[later].name }
  }

  // It's processed with its own copies from all the dumps, its own table and its own stuck rule.
  spec rule = stuck.Rule { samples: settings.stuck_samples, minutes: settings.stuck_minutes }
  claim every sensor in result {
    pool(dumps).get(sensor.name) is some(received)
      and received == copies_of(dumps, sensor.name)
      and sensor == pipeline.process(
        sensor.name,
        received,
        tables.get(sensor.name),
        if settings.trusted.has(sensor.name) { none } else { rule },
        plan,
      )
  }

  // However the dumps overlap, nothing is lost or counted twice, and no conflict goes unflagged.
  claim every sensor in result {
    pipeline.accounts_for(sensor.judged, copies_of(dumps, sensor.name))
  }

  var sensors = pool(dumps).map((name, received) => {
    pipeline.process(name, received, tables.get(name), settings.stuck_rule(name), plan)
  })

  sensors.sort_by(sensor => sensor.name[..])
  sensors
}

spec fn copies_of(dumps: [Map<Text, List<Received>>], name: Str) -> [Received] {
  dumps.flat_map(dump => dump.get(name) else [])
}

fn pool(dumps: [Map<Text, List<Received>>]) -> Map<Text, List<Received>> {
  claim every name: Text {
    result.has(name) == any dump in dumps { dump.has(name) }
  }

  claim every name, received in result { received == copies_of(dumps, name) }

  var pooled = Map<Text, List<Received>>()
  for at, dump in dumps {
    invariant every name: Text {
      pooled.has(name) == any done in dumps[..at] { done.has(name) }
    }

    invariant every name: Text { (pooled.get(name) else []) == copies_of(dumps[..at], name) }

    add_dump(edit pooled, dump)
  }

  pooled
}

fn add_dump(edit pooled: Map<Text, List<Received>>, dump: Map<Text, List<Received>>) {
  claim every name: Text {
    pooled.has(name) == ((old pooled).has(name) or dump.has(name))
  }

  claim every name: Text {
    (pooled.get(name) else []) == ((old pooled).get(name) else []) + (dump.get(name) else [])
  }

  for name, received in dump { pooled.get_or_insert(name, []).extend(received) }
}

// Where everything that was received went. `dropped` has a count for each Reason.
pub type Tally {
  pub readonly received: Int = 0,
  pub readonly repeats: Int = 0,
  pub readonly kept: Int = 0,
  dropped: Map<Reason, Int> = Map(),
}
  claim @received == @repeats + @dropped.values().sum() + @kept

pub fn Tally.of(sensors: [Sensor]) -> Tally {
  claim result.is_of(sensors)

  var tally = Tally {}
  for sensor in sensors { tally.add_all(sensor.judged) }

  tally
}

spec fn Tally.is_of(self, sensors: [Sensor]) -> Bool {
  @received == sensors.sum(sensor => count_received(sensor.judged))
    and @kept == sensors.sum(sensor => count_kept(sensor.judged))
    and every reason: Reason {
      @dropped_as(reason) == sensors.sum(sensor => count_dropped(sensor.judged, reason))
    }
}

spec fn count_received(judged: [Judged]) -> Int { judged.sum(one => one.sample.copies.size) }

spec fn count_kept(judged: [Judged]) -> Int { judged.count(one => one.fate is :kept(_)) }

spec fn count_dropped(judged: [Judged], reason: Reason) -> Int {
  judged.count(one => one.fate == :dropped(reason))
}

fn Tally.add_all(edit self, judged: [Judged]) {
  claim @received == old @received + count_received(judged)
  claim @kept == old @kept + count_kept(judged)
  claim every reason: Reason {
    @dropped_as(reason) == (old self).dropped_as(reason) + count_dropped(judged, reason)
  }

  for one in judged { @add(one) }
}

fn Tally.add(edit self, judged: Judged) {
  @received += judged.sample.copies.size
  @repeats += judged.sample.copies.size - 1
  match judged.fate {
    :kept(_) => @kept += 1
    :dropped(reason) => @dropped.get_or_insert(reason, 0) += 1
  }
}

pub fn Tally.dropped_as(self, reason: Reason) -> Int { @dropped.get(reason) else 0 }
