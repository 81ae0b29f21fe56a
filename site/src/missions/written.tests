// Writes a mission out as the texts that an engineer would paste.
import ./drawn { Mission }
import ./model { decimal }

pub data Pasted { dumps: List<Text>, calibration: Text, shadows: Text }

// One dump, with everything once and in order.
pub fn plainly(mission: Mission) -> Pasted {
  samples = mission.sent.map(one => "{decimal(one.time, 3)},{one.sensor},{one.counts}")
  knots = mission.knots.map(knot => "{knot.sensor},{knot.counts},{decimal(knot.temperature, 3)}")
  Pasted {
    dumps: [samples.join("\n")],
    calibration: knots.join("\n"),
    shadows: mission.entries.map(entry => decimal(entry, 3)).join("\n"),
  }
}
