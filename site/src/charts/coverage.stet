// Which stretches of time the dumps have samples in.
import ../formats/dumps { Contents }
import ../rules/units { Instant }
import ./axis { Axis }
import ./paths { Spot }

pub fn times_in(dump: Contents) -> List<Instant> {
  dump.by_sensor.map((_, received) => received.map(one => one.time)).flatten()
}

// A dot for each time, along the middle of a strip.
pub fn marks(times: [Instant], x: Axis) -> Text {
  paths.dots(times.map(time => Spot { x: x.share(time), y: 0.5 }))
}
