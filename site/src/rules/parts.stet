// Splits each sensor's samples by the mode of their orbit, and folds each part by itself. The
// samples have their fates already, so no mode can change one.
import ./fold
import ./pipeline { Judged, Plan, Sensor }
import ./units { Instant }

// `sensor` has just the samples in a mode's folded orbits, and `orbits` counts those orbits. The
// overall curve's part has no mode, and every folded orbit.
pub data Part { mode: Text?, orbits: Int, sensor: Sensor }

pub fn overall(sensors: [Sensor], plan: Plan) -> List<Part> {
  orbits = plan.orbits.all.size - plan.left_out.size
  sensors.map(sensor => {
    judged = sensor.judged.filter(one => is_folded_at(one.sample.time, plan))
    Part { mode: none, orbits, sensor: Sensor { ..sensor, judged } }
  })
}

fn is_folded_at(time: Instant, plan: Plan) -> Bool {
  plan.orbits.find(time) is some(at) and not plan.left_out.has(at)
}

// `orbit_modes` has the mode of each of the plan's orbits. The parts are in the order of `names`,
// and then of `sensors`.
pub fn of_modes(sensors: [Sensor], names: [Text], orbit_modes: [Text?], plan: Plan) -> List<Part> {
  require orbit_modes.size == plan.orbits.all.size

  folded = folded_modes(orbit_modes, plan)
  groups = sensors.map(sensor => {
    sensor.judged.group_by(one => mode_at(one.sample.time, folded, plan))
  })

  names.flat_map(name => {
    orbits = folded.count(mode => mode == name)
    List.filled_by(sensors.size, at => {
      Part { mode: name, orbits, sensor: refold(sensors[at], groups[at].get(name) else [], plan) }
    })
  })
}

// An orbit that's left out counts for no mode.
fn folded_modes(orbit_modes: [Text?], plan: Plan) -> List<Text?> {
  List.filled_by(orbit_modes.size, at => if plan.left_out.has(at) { none } else { orbit_modes[at] })
}

fn mode_at(time: Instant, orbit_modes: [Text?], plan: Plan) -> Text? {
  orbit_modes[try plan.orbits.find(time)]
}

fn refold(whole: Sensor, judged: [Judged], plan: Plan) -> Sensor {
  curve = fold.fold(judged.filter_map(one => one.fate.placed()), plan.slices)
  Sensor { name: whole.name, calibration: whole.calibration, judged, stretches: [], curve }
}
