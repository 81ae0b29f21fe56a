// Runs one sensor's samples through every stage, and records what became of each.
import ./fold { Placed, Summary }
import ./lookup { Table }
import ./orbits { Orbits, PeriodMinutes, SliceCount }
import ./repeats { Received, Sample }
import ./smoothing { Smoothing }
import ./stuck { Reading }
import ./units { Counts, Instant, ms_per_minute }

// Why a sample was dropped. It gets the first reason that applies.
pub table Reason | label: Str {
  conflicting    | "conflicting copies"
  no_table       | "no usable calibration table"
  off_table      | "outside the calibration table"
  stuck          | "stuck sensor"
  no_orbit       | "in no orbit"
  orbit_left_out | "orbit left out"
}

pub type Fate = kept(Placed) | dropped(Reason)

pub fn Fate.placed(self) -> Placed? {
  claim every placed: Placed { (result == placed) == (self == :kept(placed)) }

  if self is :kept(placed) { placed } else { none }
}

// How every sensor is folded. `left_out` has the positions of the orbits that aren't.
pub data Plan {
  orbits: Orbits,
  left_out: Set<Size> = Set(),
  slices: SliceCount,
  smoothing: Smoothing = 1,
  given_period: PeriodMinutes? = none,
}

// How many milliseconds an orbit is taken to last. A period alone makes no orbit.
pub fn Plan.period(self) -> Int? {
  claim (result is none) == @orbits.all.is_empty()
  claim if result is some(ms) and @given_period is some(given) { ms * 1000 == given.units * 60_000 }
  claim if @given_period is none { result == @orbits.median_length() }

  median = try @orbits.median_length()
  @given_period.map(minutes => minutes.units * ms_per_minute / 1000) else median
}

pub data Judged { sample: Sample, fate: Fate }

// A stretch of time in which a sensor was stuck, with both of its ends.
pub data Stretch { from: Instant, to: Instant, counts: Counts, samples: Int }

pub data Sensor {
  key name: Text,
  calibration: Table?,
  judged: List<Judged>,
  stretches: List<Stretch>,
  curve: List<Summary?>,
}

// The list of conflicts, and the warnings about counts off the table, are drawn from this.
pub fn Sensor.dropped_as(self, reason: Reason) -> List<Sample> {
  claim every one in @judged {
    if one.fate == :dropped(reason) { result.has(one.sample) }
  }

  claim every sample in result {
    any one in @judged { one.sample == sample and one.fate == :dropped(reason) }
  }

  claim result.size == @judged.count(one => one.fate == :dropped(reason))

  @judged.filter(one => one.fate == :dropped(reason)).map(one => one.sample)
}

// The counts of every sample whose copies agree, whatever became of it later.
pub fn Sensor.readings(self) -> List<Reading> { @judged.filter_map(one => reading_of(one.sample)) }

// With no `stuck_rule`, nothing is masked.
pub fn process(
  name: Str,
  received: [Received],
  take calibration: Table?,
  stuck_rule: stuck.Rule?,
  plan: Plan,
) -> Sensor {
  claim result.name == name and result.calibration == calibration

  // Each sample has one fate, and the curve is the fold of just those that were kept.
  claim result.judged.map(one => one.sample) == repeats.merge(received)
  claim result.curve
    == fold.fold(result.judged.filter_map(one => one.fate.placed()), plan.slices, plan.smoothing)
  claim every one in result.judged {
    if one.fate is :kept(placed) { is_sound(placed, one.sample, calibration, plan) }
  }

  // Nothing is dropped, or kept, without cause.
  claim every one in result.judged {
    is_deserved(
      one.fate,
      one.sample,
      calibration,
      is_masked(repeats.merge(received), one.sample.time, stuck_rule),
      plan,
    )
  }

  claim every time: Instant {
    is_within(result.stretches, time) == is_masked(repeats.merge(received), time, stuck_rule)
  }

  // Nothing in a stretch that's shown as stuck reaches a curve.
  claim every one in result.judged {
    if one.fate is :kept(_) { not is_within(result.stretches, one.sample.time) }
  }

  // Nothing that any dump contradicts reaches a curve.
  claim every one in result.judged {
    every other in received {
      if one.fate is :kept(_) and other.time == one.sample.time {
        one.sample.counts == other.counts
      }
    }
  }

  claim accounts_for(result.judged, received)

  samples = repeats.merge(received)
  (stretches, stuck_times) = find_stuck(samples, stuck_rule)
  judged = samples.map(sample => Judged {
    sample,
    fate: judge(sample, calibration, stuck_times.has(sample.time), plan),
  })

  curve = fold.fold(judged.filter_map(one => one.fate.placed()), plan.slices, plan.smoothing)
  Sensor { name, calibration, judged, stretches, curve }
}

// Smoothing changes no sample's fate.
pub proof fn smoothing_keeps_fates(
  sample: Sample,
  calibration: Table?,
  is_stuck: Bool,
  plan: Plan,
  smoothing: Smoothing,
) {
  claim judge(sample, calibration, is_stuck, Plan { ..plan, smoothing })
    == judge(sample, calibration, is_stuck, plan)
}

// Each copy belongs to exactly one sample. That's flagged just when two of its copies differ,
// whatever else is wrong with it.
pub spec fn accounts_for(judged: [Judged], received: [Received]) -> Bool {
  opaque

  are_distinct = every later in 0..judged.size {
    every earlier in 0..later { judged[earlier].sample.time != judged[later].sample.time }
  }

  are_all_there = every heard in received {
    any one in judged { one.sample.time == heard.time }
  }

  are_distinct and are_all_there and every one in judged {
    (one.fate == :dropped(:conflicting)) == is_disputed(received, one.sample.time)
  }
}

spec fn is_disputed(received: [Received], time: Int) -> Bool {
  any a in received {
    any b in received { a.time == time and b.time == time and a.counts != b.counts }
  }
}

// A kept sample has its temperature from the table, and lies in the orbit and slice that it names.
spec fn is_sound(placed: Placed, sample: Sample, calibration: Table?, plan: Plan) -> Bool {
  counts = sample.counts else return false
  orbit = plan.orbits.all.get(placed.orbit) else return false
  calibration?.temperature_at(counts) == placed.temperature
    and not plan.left_out.has(placed.orbit)
    and placed.slice < plan.slices
    and orbit.has(sample.time, placed.slice, plan.slices)
}

// What each reason means, without the searches that `judge` makes.
spec fn applies(
  reason: Reason,
  sample: Sample,
  calibration: Table?,
  is_stuck: Bool,
  plan: Plan,
) -> Bool {
  match reason {
    :conflicting => sample.counts is none
    :no_table => calibration is none
    :off_table => calibration is some(known)
      and sample.counts is some(counts)
      and (known.points.all(point => point.input < counts)
        or known.points.all(point => point.input > counts))
    :stuck => is_stuck
    :no_orbit => plan.orbits.all.all(orbit => sample.time < orbit.start or orbit.end <= sample.time)
    :orbit_left_out => any at, orbit in plan.orbits.all {
      orbit.start <= sample.time < orbit.end and plan.left_out.has(at)
    }
  }
}

// A sample is dropped for the first reason that applies, and kept if none does.
spec fn is_deserved(
  fate: Fate,
  sample: Sample,
  calibration: Table?,
  is_stuck: Bool,
  plan: Plan,
) -> Bool {
  match fate {
    :kept(placed) => is_sound(placed, sample, calibration, plan)
      and every reason: Reason { not applies(reason, sample, calibration, is_stuck, plan) }
    :dropped(given) => applies(given, sample, calibration, is_stuck, plan)
      and every reason: Reason {
        Int(reason) >= Int(given) or not applies(reason, sample, calibration, is_stuck, plan)
      }
  }
}

fn judge(sample: Sample, calibration: Table?, is_stuck: Bool, plan: Plan) -> Fate {
  claim is_deserved(result, sample, calibration, is_stuck, plan)
  claim if result is :kept(placed) { not is_stuck and is_sound(placed, sample, calibration, plan) }

  // Nothing is dropped that could have been kept.
  claim every placed: Placed {
    if not is_stuck and is_sound(placed, sample, calibration, plan) { result == :kept(placed) }
  }

  counts = sample.counts else return :dropped(:conflicting)
  known = calibration else return :dropped(:no_table)
  temperature = known.temperature_at(counts) else return :dropped(:off_table)
  if is_stuck { return :dropped(:stuck) }
  orbit = plan.orbits.find(sample.time) else return :dropped(:no_orbit)
  if plan.left_out.has(orbit) { return :dropped(:orbit_left_out) }
  slice = plan.orbits.all[orbit].slice_at(sample.time, plan.slices)
  :kept(Placed { orbit, slice, temperature })
}

// A sample whose copies conflict says nothing either way, so it neither ends a run nor adds to one.
spec fn is_masked(samples: [Sample], time: Int, stuck_rule: stuck.Rule?) -> Bool {
  rule = stuck_rule else return false
  stuck.is_stuck_at(samples.filter_map(sample => reading_of(sample)), time, rule)
}

spec fn is_within(stretches: [Stretch], time: Int) -> Bool {
  any stretch in stretches { stretch.from <= time <= stretch.to }
}

fn find_stuck(samples: [Sample], stuck_rule: stuck.Rule?) -> (List<Stretch>, Set<Instant>) {
  proved require every later in 0..samples.size {
    every earlier in 0..later { samples[earlier].time < samples[later].time }
  }

  claim every sample in samples {
    if sample.counts is not none {
      result.1.has(sample.time) == is_masked(samples, sample.time, stuck_rule)
    }
  }

  claim every time: Instant {
    is_within(result.0, time) == is_masked(samples, time, stuck_rule)
  }

  rule = stuck_rule else return ([], Set())
  readings = samples.filter_map(sample => reading_of(sample))
  runs = stuck.find_runs(readings, rule)
  (stretches_of(readings, runs), stuck.times_in(readings, runs))
}

fn stretches_of(readings: [Reading], runs: [stuck.Run]) -> List<Stretch> {
  proved require every run in runs { run.first <= run.last < readings.size }
  claim every time: Instant { is_within(result, time) == stuck.spans(readings, runs, time) }

  runs.map(run => Stretch {
    from: readings[run.first].time,
    to: readings[run.last].time,
    counts: readings[run.first].counts,
    samples: run.last - run.first + 1,
  })
}

pub fn reading_of(sample: Sample) -> Reading? {
  claim result?.counts == sample.counts
  claim if result is some(reading) { reading.time == sample.time }

  Reading { time: sample.time, counts: try sample.counts }
}
