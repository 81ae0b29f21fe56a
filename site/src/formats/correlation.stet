// The table that judges each model against its curve, for the page and as a file.
import csv
import fields
import ../rules/comparison { Tolerance }
import ../rules/parts { Part }
import ../rules/units { Celsius }
import ./show { Hundredths }
import ./tables { Models }

// The mode is blank for the overall curve.
pub data Row {
  mode: Text,
  sensor: Text,
  orbits: Int,
  off_table: Int,
  slices: Int,
  mean_c: Celsius?,
  rms_c: Celsius?,
  worst_c: Celsius?,
  worst_min: Hundredths?,
  tolerance_c: Celsius,
  verdict: Text,
}

Row is csv.Csv
pub Row is fields.Fields

pub fn rows(all: [Part], models: Models, period: Int, tolerance: Tolerance) -> List<Row> {
  all.map(part => row_for(part, models, period, tolerance))
}

fn row_for(part: Part, models: Models, period: Int, tolerance: Tolerance) -> Row {
  model = models.table_for(part.sensor.name, part.mode)
  (found, verdict) = comparison.judge(part.sensor.curve, model, period, tolerance)
  Row {
    mode: part.mode else "",
    sensor: part.sensor.name,
    orbits: part.orbits,
    off_table: part.sensor.dropped_as(:off_table).size,
    slices: found?.slices else 0,
    mean_c: found.map(one => show.celsius(one.mean)),
    rms_c: found.map(one => show.celsius(one.rms)),
    worst_c: found.map(one => show.celsius(one.worst.amount)),
    worst_min: found.map(one => show.in_minutes(one.worst.at_ms)),
    tolerance_c: show.celsius(tolerance.units),
    verdict: verdict.label,
  }
}

pub fn to_csv(all: [Row]) -> Text {
  var out = csv.Writer.for_people(',')
  out.write_header<Row>()
  for row in all {
    out.write_record(row) catch _ { panic("every field of a row fits in a cell") }
  }

  out.take_text()
}
