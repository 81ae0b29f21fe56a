// Counts the samples by what became of them.
import ./pipeline { Judged, Reason, Sensor }

// Where everything that was received went. `dropped` has a count for each Reason.
pub type Tally {
  pub readonly received: Int = 0,
  pub readonly repeats: Int = 0,
  pub readonly kept: Int = 0,
  dropped: Map<Reason, Int> = Map(),
}
  claim @received == @repeats + @dropped.values().sum() + @kept

pub fn Tally.of(sensors: [Sensor]) -> Tally {
  claim result.is_of(sensors)

  var tally = Tally {}
  for sensor in sensors { tally.add_all(sensor.judged) }

  tally
}

spec fn Tally.is_of(self, sensors: [Sensor]) -> Bool {
  @received == sensors.sum(sensor => count_received(sensor.judged))
    and @kept == sensors.sum(sensor => count_kept(sensor.judged))
    and every reason: Reason {
      @dropped_as(reason) == sensors.sum(sensor => count_dropped(sensor.judged, reason))
    }
}

spec fn count_received(judged: [Judged]) -> Int { judged.sum(one => one.sample.copies.size) }

spec fn count_kept(judged: [Judged]) -> Int { judged.count(one => one.fate is :kept(_)) }

spec fn count_dropped(judged: [Judged], reason: Reason) -> Int {
  judged.count(one => one.fate == :dropped(reason))
}

fn Tally.add_all(edit self, judged: [Judged]) {
  claim @received == old @received + count_received(judged)
  claim @kept == old @kept + count_kept(judged)
  claim every reason: Reason {
    @dropped_as(reason) == (old self).dropped_as(reason) + count_dropped(judged, reason)
  }

  for one in judged { @add(one) }
}

fn Tally.add(edit self, judged: Judged) {
  @received += judged.sample.copies.size
  @repeats += judged.sample.copies.size - 1
  match judged.fate {
    :kept(_) => @kept += 1
    :dropped(reason) => @dropped.get_or_insert(reason, 0) += 1
  }
}

pub fn Tally.dropped_as(self, reason: Reason) -> Int { @dropped.get(reason) else 0 }
