// Splits each sensor's samples by the mode of their orbit, and folds each part by itself. The
// samples have their fates already, so no mode can change one.
import ./fold
import ./modes
import ./pipeline { Judged, Plan, Sensor }
import ./units { Instant }

// `sensor` has just the samples in a mode's folded orbits, and `orbits` counts those orbits. The
// overall curve's part has no mode, and every folded orbit.
pub data Part { mode: Text?, orbits: Int, sensor: Sensor }

pub fn overall(sensors: [Sensor], plan: Plan) -> List<Part> {
  claim result.size == sensors.size
  claim every at, part in result {
    part.mode is none
      and part.sensor.name == sensors[at].name
      and part.sensor.curve == sensors[at].curve
  }

  orbits = plan.orbits.all.size - plan.left_out.size
  sensors.map(sensor => {
    judged = sensor.judged.filter(one => is_folded_at(one.sample.time, plan))
    Part { mode: none, orbits, sensor: Sensor { ..sensor, judged } }
  })
}

fn is_folded_at(time: Instant, plan: Plan) -> Bool {
  plan.orbits.find(time) is some(at) and not plan.left_out.has(at)
}

// `orbit_modes` has the mode of each of the plan's orbits. The parts are in the order of `names`,
// and then of `sensors`.
pub fn of_modes(sensors: [Sensor], names: [Text], orbit_modes: [Text?], plan: Plan) -> List<Part> {
  require orbit_modes.size == plan.orbits.all.size
  claim result.size == names.size * sensors.size
  claim every at, part in result {
    is_part_of(part, sensors[at % sensors.size], names[at / sensors.size], orbit_modes, plan)
  }

  if names.is_empty() { return [] }
  by_sensor = sensors.map(sensor => split(sensor, names, orbit_modes, plan))
  List.filled_by(names.size * sensors.size, at => by_sensor[at % sensors.size][at / sensors.size])
}

fn split(whole: Sensor, names: [Text], orbit_modes: [Text?], plan: Plan) -> List<Part> {
  proved require orbit_modes.size == plan.orbits.all.size
  claim result.size == names.size
  claim every at, part in result { is_part_of(part, whole, names[at], orbit_modes, plan) }

  groups = group(whole.judged, orbit_modes, plan)
  names.map(name => Part {
    mode: name,
    orbits: modes.count_folded(name, orbit_modes, plan.left_out),
    sensor: refold(whole, groups.get(name) else [], plan),
  })
}

// The part has just the sensor's samples in this mode's folded orbits, with their fates unchanged,
// and its curve is the fold of those that were kept.
spec fn is_part_of(
  part: Part,
  whole: Sensor,
  mode: Text,
  orbit_modes: [Text?],
  plan: Plan,
) -> Bool {
  kept = part.sensor.judged.filter_map(one => one.fate.placed())
  part.mode == mode
    and part.sensor.name == whole.name
    and part.sensor.judged
      == whole.judged.filter(one => is_during(one.sample.time, mode, orbit_modes, plan))
    and kept.all(one => one.slice < plan.slices)
    and part.sensor.curve == fold.fold(kept, plan.slices, plan.smoothing)
}

spec fn is_during(time: Int, mode: Text, orbit_modes: [Text?], plan: Plan) -> Bool {
  any at, orbit in plan.orbits.all {
    orbit.start <= time < orbit.end
      and not plan.left_out.has(at)
      and at < orbit_modes.size
      and orbit_modes[at] == mode
  }
}

// No sample counts toward two modes' curves.
pub proof fn modes_share_nothing(time: Int, a: Text, b: Text, orbit_modes: [Text?], plan: Plan) {
  claim if is_during(time, a, orbit_modes, plan) and is_during(time, b, orbit_modes, plan) {
    a == b
  }
}

fn group(judged: [Judged], orbit_modes: [Text?], plan: Plan) -> Map<Text, List<Judged>> {
  proved require orbit_modes.size == plan.orbits.all.size
  claim every mode: Text {
    (result.get(mode) else [])
      == judged.filter(one => is_during(one.sample.time, mode, orbit_modes, plan))
  }

  var groups = Map<Text, List<Judged>>()
  for one in judged {
    mode = mode_at(one.sample.time, orbit_modes, plan) else continue
    groups.get_or_insert(mode, []).push(one)
  }

  groups
}

fn mode_at(time: Instant, orbit_modes: [Text?], plan: Plan) -> Text? {
  proved require orbit_modes.size == plan.orbits.all.size
  claim every mode: Text { (result == mode) == is_during(time, mode, orbit_modes, plan) }

  at = try plan.orbits.find(time)
  if plan.left_out.has(at) { none } else { orbit_modes[at] }
}

// A stuck stretch may run through several modes, so only the whole sensor lists those.
fn refold(whole: Sensor, judged: [Judged], plan: Plan) -> Sensor {
  curve = fold.fold(judged.filter_map(one => one.fate.placed()), plan.slices, plan.smoothing)
  Sensor { name: whole.name, calibration: whole.calibration, judged, stretches: [], curve }
}
