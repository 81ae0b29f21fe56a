// Each orbit's kept samples as a path of its own, so that orbits can slide apart and together.
import ../rules/orbits { Orbit, Orbits }
import ../rules/pipeline { Sensor }
import ./axis { Axis }
import ./paths { Spot }

// The dots fill the chart's width. Orbits are numbered from 1.
pub data Trace { key number: Int, orbit: Orbit, dots: Text }

// They come in order of time, and an orbit with no kept samples has none.
pub fn of(sensor: Sensor, orbits: Orbits, y: Axis) -> List<Trace> {
  var spots = Map<Int, List<Spot>>()
  for judged in sensor.judged {
    placed = judged.fate.placed() else continue
    orbit = orbits.all[placed.orbit]
    x = F64(judged.sample.time - orbit.start) / F64(orbit.length())
    spots.get_or_insert(placed.orbit, []).push(Spot { x, y: y.share(placed.temperature) })
  }

  spots.map((at, own) => Trace { number: at + 1, orbit: orbits.all[at], dots: paths.dots(own) })
}

pub fn timeline(traces: [Trace]) -> Axis? {
  Axis.of_times((try traces.first()).orbit.start, (try traces.last()).orbit.end)
}
