import ../helpers { read_csv }
import ../rules/analysis
import ../rules/planning
import ../rules/settings { Settings }
import ./dumps
import ./tables

const three_slices = Settings { slices: 3 }

// There are two orbits of 90 minutes, and a count is half a degree above -10 °C.
fn processed(dump: Str) -> (List<Sensor>, Plan) {
  plan = planning.plan_for([0, 5_400_000, 10_800_000], three_slices)
  calibration = tables.read_calibration("A,0,-10\nA,100,40").by_sensor
  (analysis.process_all([dumps.read(dump, 0).by_sensor], calibration, plan, three_slices), plan)
}

test "the curves have a row for each slice, and an empty one is blank" {
  (sensors, plan) = processed("0,A,1\n600,A,90\n5700,A,22\n10799,A,20")
  file = read_csv(curves_csv(sensors, plan))
  expect file.heading
    == "sensor,slice,from_deg,to_deg,from_min,to_min,samples,low_c,median_c,high_c"
  expect file.rows == [
    "A,1,0.00,120.00,0.00,30.00,3,-9.500,1.000,35.000",
    "A,2,120.00,240.00,30.00,60.00,0,,,",
    "A,3,240.00,360.00,60.00,90.00,1,0.000,0.000,0.000",
  ]
}

test "each sample is accounted for once, with the lines that it came from" {
  (sensors, _) = processed("7500,A,22\n7500,A,22\n5,A,1\n5,A,2\n6,A,101")
  expect read_csv(samples_csv(sensors, ["Pass"])).rows == [
    "A,1970-01-01T00:00:05Z,,conflicting copies,,,,Pass line 3: 1 | Pass line 4: 2",
    "A,1970-01-01T00:00:06Z,101,outside the calibration table,,,,Pass line 5: 101",
    "A,1970-01-01T02:05:00Z,22,kept,2,2,1.000,Pass line 1: 22 | Pass line 2: 22",
  ]
}

test "a spreadsheet won't run a sensor's name as a formula" {
  (sensors, plan) = processed("0,=A1,1")
  expect curves_csv(sensors, plan).lines()[1].contains("'=A1")
}

test "nor a mode's, and a temperature below zero stays a number" {
  (sensors, plan) = processed("0,A,1")
  by_mode = parts.of_modes(sensors, ["=ON"], ["=ON", none], plan)
  expect read_csv(mode_curves_csv(by_mode, plan, 5_400_000)).rows[0]
    == "'=ON,A,1,0.00,120.00,0.00,30.00,1,-9.500,-9.500,-9.500"
}
