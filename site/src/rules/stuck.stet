// Finds where a sensor has stopped changing. It looks at raw counts, since
// two counts can round to one temperature.
import ./units { Counts, Instant, ms_per_minute }

pub type RunSamples = Int where 2 <= it <= 1_000_000, "Enter a whole number from 2 to 1,000,000."
pub type RunMinutes = Int where 0 <= it <= 1_000_000, "Enter a whole number from 0 to 1,000,000."

// A run has to reach both limits, so that a fast sensor isn't masked for a few quiet seconds, nor
// a slow one for two samples that happen to match.
pub data Rule { samples: RunSamples, minutes: RunMinutes }

pub data Reading { time: Instant, counts: Counts }

// The positions of a run's first and last readings.
pub data Run { first: Size, last: Size }

spec fn is_stuck(readings: [Reading], first: Int, last: Int, rule: Rule) -> Bool {
  0 <= first <= last < readings.size
    and last - first + 1 >= rule.samples
    and readings[last].time - readings[first].time >= rule.minutes * 60_000
    and every at in first..=last { readings[at].counts == readings[first].counts }
}

pub spec fn is_stuck_at(readings: [Reading], time: Int, rule: Rule) -> Bool {
  any last in 0..readings.size {
    any first in 0..last {
      is_stuck(readings, first, last, rule) and readings[first].time <= time <= readings[last].time
    }
  }
}

pub spec fn spans(readings: [Reading], runs: [Run], time: Int) -> Bool {
  any run in runs {
    run.first <= run.last < readings.size
      and readings[run.first].time <= time <= readings[run.last].time
  }
}

pub fn find_runs(readings: [Reading], rule: Rule) -> List<Run> {
  require readings.is_sorted_by(reading => reading.time)

  // All that's masked is stuck, and all that's stuck is masked.
  claim every run in result { is_stuck(readings, run.first, run.last, rule) }
  claim every to in 0..readings.size {
    every from in 0..to {
      if is_stuck(readings, from, to, rule) {
        any run in result { run.first <= from and to <= run.last }
      }
    }
  }

  claim every time: Instant {
    spans(readings, result, time) == is_stuck_at(readings, time, rule)
  }

  // No two runs overlap, so each is found whole and only once.
  claim every at in 1..result.size { result[at - 1].last < result[at].first }

  var runs = List<Run>(), first = 0
  for last, reading in readings {
    invariant every at in first..=last {
      if at < readings.size { readings[at].counts == readings[first].counts } else { at == first }
    }

    invariant if 0 < first < readings.size { readings[first - 1].counts != readings[first].counts }
    invariant every to in 0..first {
      every from in 0..to {
        if is_stuck(readings, from, to, rule) {
          any run in runs { run.first <= from and to <= run.last }
        }
      }
    }

    if readings.get(last + 1)?.counts == reading.counts { continue }
    held_for = reading.time - readings[first].time
    if last - first + 1 >= rule.samples and held_for >= rule.minutes * ms_per_minute {
      runs.push(Run { first, last })
    }

    first = last + 1
  }

  runs
}

pub fn times_in(readings: [Reading], runs: [Run]) -> Set<Instant> {
  proved require every run in runs { run.first <= run.last < readings.size }
  proved require every later in 0..readings.size {
    every earlier in 0..later { readings[earlier].time < readings[later].time }
  }

  claim every reading in readings {
    result.has(reading.time) == spans(readings, runs, reading.time)
  }

  var times = Set<Instant>()
  for done, run in runs {
    for at in run.first..run.last + 1 {
      invariant every other, reading in readings {
        times.has(reading.time)
          == (spans(readings, runs[..done], reading.time) or run.first <= other < at)
      }

      times.add(readings[at].time)
    }
  }

  times
}
