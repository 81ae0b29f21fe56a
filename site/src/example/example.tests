import codec
import sha256
import ../formats/dumps
import ../formats/shadows as shadow_times
import ../formats/tables
import ../rules/analysis
import ../rules/planning
import ../rules/settings { Settings }
import ../rules/tally { Tally }

test "the example gives every stage something to do" {
  example = sources()
  received = example.dumps.map(one => dumps.read(one.text, 0).by_sensor)
  known = tables.read_calibration(example.calibration).by_sensor
  plan = planning.plan_for(shadow_times.read(example.shadows).entries, Settings {})
  sensors = analysis.process_all(received, known, plan, Settings {})
  tally = Tally.of(sensors)
  expect tally.repeats > 0 and tally.dropped_as(:conflicting) == 4
  expect tally.dropped_as(:off_table) > 4 and tally.dropped_as(:no_table) == 0
  expect tally.dropped_as(:stuck) == 135 + 45 + 40
  expect plan.left_out.keys() == [missed_entry - 1]
  expect sensors.filter(sensor => sensor.curve.has(none)).map(sensor => sensor.name) == ["CAMERA"]
}

// A saved copy of the example is known only by its text. If that had to change, the page would have
// to know the old text too, or it would pass for someone's own data.
test "the example's text is what people have saved" {
  example = sources()
  text = example.dumps.map(one => one.text).join("")
    + example.calibration
    + example.shadows
    + example.model
  expect codec.hex(sha256.sha256(text))[..16] == "73212edb5ebd3e8f"
}
