// Takes drawn missions all the way from pasted text to the exports.
import csv
import random { Rng }
import time
import ../formats/correlation
import ../formats/dumps
import ../formats/export
import ../formats/mode_log
import ../formats/shadows
import ../formats/tables
import ../helpers { read_csv }
import ../rules/analysis
import ../rules/comparison { Verdict }
import ../rules/parts
import ../rules/pipeline { Plan, Reason, Sensor }
import ../rules/planning
import ../rules/settings { Settings }
import ./drawn { Mission }
import ./model
import ./written { Pasted }

data Exports { curves: Text, samples: Text }

fn processed(pasted: Pasted, settings: Settings) -> (List<Sensor>, Plan) {
  contents = List.filled_by(pasted.dumps.size, at => dumps.read(pasted.dumps[at], at))
  calibration = tables.read_calibration(pasted.calibration)
  shadow_times = shadows.read(pasted.shadows)
  expect contents.flat_map(dump => dump.problems) + calibration.problems + shadow_times.problems
    == []

  plan = planning.plan_for(shadow_times.entries, settings)
  sensors = analysis.process_all(
    contents.map(dump => dump.by_sensor),
    calibration.by_sensor,
    plan,
    settings,
  )
  (sensors, plan)
}

fn exports_of(pasted: Pasted, settings: Settings) -> Exports {
  (sensors, plan) = processed(pasted, settings)
  names = List.filled_by(pasted.dumps.size, at => "Dump {at + 1}")
  Exports { curves: export.curves_csv(sensors, plan), samples: export.samples_csv(sensors, names) }
}

// The rows as the slow model gives them, with times in milliseconds and without the copies.
pub fn fates_in(file: Str) -> List<Text> {
  csv.rows(file, ',')[1..].map(row => "{row[0]},{ms_of(row[1])},{row[2..7].join(",")}")
}

fn ms_of(cell: Str) -> Int {
  time.parse(cell)?.ms() else panic("the export has an unreadable time")
}

test "both exports agree with a slow model" (seed: Int) {
  var rng = random.new(seed)
  mission = drawn.draw(edit rng)
  found = exports_of(written.plainly(mission), mission.settings)
  expect fates_in(found.samples) == model.fates(mission)
  expect read_csv(found.curves).rows == model.curves(mission)
}

test "clicks that were made before the entries were corrected agree with a slow model" (seed: Int) {
  var rng = random.new(seed)
  var mission = drawn.draw(edit rng)
  drawn.add_earlier_clicks(edit rng, edit mission)
  (sensors, plan) = processed(written.plainly(mission), mission.settings)
  expect read_csv(export.curves_csv(sensors, plan)).rows == model.curves(mission)
  expect planning.left_out_unasked(plan, mission.settings) == model.left_out_unasked(mission)
}

test "however a mission is written out, the exports are the same" (seed: Int) {
  var rng = random.new(seed)
  mission = drawn.draw(edit rng)
  plain = exports_of(written.plainly(mission), mission.settings)
  untidy = exports_of(written.untidily(edit rng, mission).0, mission.settings)
  expect fates_in(untidy.samples) == fates_in(plain.samples)
  expect untidy.curves == plain.curves
}

test "every copy is traced to the dump and the line that it was written on" (seed: Int) {
  var rng = random.new(seed)
  mission = drawn.draw(edit rng)
  (pasted, origins) = written.untidily(edit rng, mission)
  for row in csv.rows(exports_of(pasted, mission.settings).samples, ',')[1..] {
    ms = ms_of(row[1])
    copies = origins.filter(one => one.sent.time == ms and one.sent.sensor == row[0])
    expect row[7]
      == copies.map(one => "Dump {one.dump} line {one.line}: {one.sent.counts}").join(" | ")
  }
}

test "the drawn missions meet every fate often" {
  var rng = random.new(1), rows = List<Text>()
  for _ in 0..40 { rows.append(model.fates(drawn.draw(edit rng))) }
  expect rows.count(row => row.contains(",kept,")) >= 100
  for reason in Reason.all { expect rows.count(row => row.contains(reason.label)) >= 20 }
}

fn check_modes(edit rng: Rng, mission: Mission) {
  (sensors, plan) = processed(written.plainly(mission), mission.settings)
  log = mode_log.read(written.mode_log(edit rng, mission)).log
  models = tables.read_model(written.predictions(edit rng, mission))

  period = plan.period() else panic("every mission has an orbit")
  orbit_modes = log.assign(plan.orbits.all, mission.settings.settling_minutes)
  by_mode = parts.of_modes(sensors, log.names(), orbit_modes, plan)
  all = parts.overall(sensors, plan) + by_mode
  rows = correlation.rows(all, models, period, mission.settings.tolerance)
  expect read_csv(export.mode_curves_csv(by_mode, plan, period)).rows == model.mode_curves(mission)
  expect read_csv(correlation.to_csv(rows)).rows == model.correlation(mission)
}

test "the modes' curves and the correlation agree with a slow model" (seed: Int) {
  set_time_limit(120s)
  var rng = random.new(seed)
  var mission = drawn.draw(edit rng)
  drawn.add_modes(edit rng, edit mission)
  check_modes(edit rng, mission)
}

test "smoothed curves agree with a slow model, and keep their older columns and fates" (seed: Int) {
  set_time_limit(120s)
  var rng = random.new(seed)
  var mission = drawn.draw(edit rng)
  drawn.add_modes(edit rng, edit mission)
  drawn.add_smoothing(edit rng, edit mission)
  check_modes(edit rng, mission)

  smoothed = exports_of(written.plainly(mission), mission.settings)
  expect read_csv(smoothed.curves).rows == model.curves(mission)
  plain = exports_of(written.plainly(mission), Settings { ..mission.settings, smoothing: 1 })
  expect smoothed.samples == plain.samples

  // A minus sign in the new cell puts its whole row in quotes, so it's the cells that are compared.
  expect read_csv(smoothed.curves).rows.map(row => Text(row.cut_last(',').0))
    == read_csv(plain.curves).rows
}

test "the drawn missions meet every verdict often" {
  set_time_limit(120s)
  var rng = random.new(1), rows = List<Text>()
  for _ in 0..80 {
    var mission = drawn.draw(edit rng)
    drawn.add_modes(edit rng, edit mission)
    rows.append(model.correlation(mission).filter(row => not row.starts_with(",")))
  }

  for verdict in Verdict.all { expect rows.count(row => row.ends_with(verdict.label)) >= 5 }
}
