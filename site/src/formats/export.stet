// The files of the overall curves and of every mode's, and an account of every sample.
import csv
import fields
import format
import ../rules/fold { Summary }
import ../rules/parts { Part }
import ../rules/pipeline { Judged, Plan, Sensor }
import ../rules/repeats { Received }
import ../rules/units { Celsius }
import ./show { Hundredths }

// Slices count from 1. The angles are exact for every orbit, and the minutes are a typical one's.
// `smoothed_c` is none while smoothing is off, and the files then have no such column.
pub data CurveRow {
  sensor: Text,
  slice: Int,
  from_deg: Hundredths,
  to_deg: Hundredths,
  from_min: Hundredths,
  to_min: Hundredths,
  samples: Int,
  low_c: Celsius?,
  median_c: Celsius?,
  high_c: Celsius?,
  smoothed_c: Celsius?,
}

CurveRow is csv.Csv
pub CurveRow is fields.Fields

// An empty slice has a row too, with no temperatures, so that nothing joins up across it.
pub fn curve_rows(sensors: [Sensor], plan: Plan) -> List<CurveRow> {
  claim if plan.orbits.all.is_empty() {
    result.is_empty()
  } else {
    plan.period() is some(period)
      and result == sensors.flat_map(sensor => rows_of(sensor, plan, period))
  }

  period = plan.period() else return []
  sensors.flat_map(sensor => rows_of(sensor, plan, period))
}

fn rows_of(sensor: Sensor, plan: Plan, period: Int) -> List<CurveRow> {
  claim result.size == sensor.curve.size
  claim every at, row in result {
    row.sensor == sensor.name and row.slice == at + 1 and reports(row, sensor.curve[at], plan)
  }

  slices = plan.slices
  List.filled_by(sensor.curve.size, slice => {
    summary = sensor.curve[slice]
    CurveRow {
      sensor: sensor.name,
      slice: slice + 1,
      from_deg: show.ratio(360 * slice, slices),
      to_deg: show.ratio(360 * (slice + 1), slices),
      from_min: show.slice_start(slice, slices, period),
      to_min: show.slice_start(slice + 1, slices, period),
      samples: summary?.samples else 0,
      low_c: summary.map(found => show.celsius(found.low)),
      median_c: summary.map(found => show.celsius(found.median)),
      high_c: summary.map(found => show.celsius(found.high)),
      smoothed_c: if plan.smoothing > 1 {
        summary.map(found => show.celsius(found.smoothed))
      } else {
        none
      },
    }
  })
}

spec fn reports(row: CurveRow, summary: Summary?, plan: Plan) -> Bool {
  row.samples == (summary?.samples else 0)
    and row.low_c?.units == summary?.low
    and row.median_c?.units == summary?.median
    and row.high_c?.units == summary?.high
    and row.smoothed_c?.units == if plan.smoothing == 1 { none } else { summary?.smoothed }
}

fn writer_for<T: csv.Csv>(plan: Plan) -> csv.Writer {
  names = csv.column_names<T>().filter(name => plan.smoothing > 1 or name != "smoothed_c")
  var out = csv.Writer.for_people(',')
  out.write_row(names)
  out.use_header(names)
  out
}

pub fn curves_csv(sensors: [Sensor], plan: Plan) -> Text {
  var out = writer_for<CurveRow>(plan)
  for row in curve_rows(sensors, plan) {
    out.write_record(row) catch _ { panic("every field of a row fits in a cell") }
  }

  out.take_text()
}

data ModeCurveRow { mode: Text?, curve: format.Flat<CurveRow> }
ModeCurveRow is csv.Csv

pub fn mode_curves_csv(by_mode: [Part], plan: Plan, period: Int) -> Text {
  var out = writer_for<ModeCurveRow>(plan)
  for part in by_mode {
    for row in rows_of(part.sensor, plan, period) {
      out.write_record(ModeCurveRow {
        mode: part.mode,
        curve: format.Flat { value: row },
      }) catch _ {
        panic("every field of a row fits in a cell")
      }
    }
  }

  out.take_text()
}

pub fn samples_csv(sensors: [Sensor], dump_names: [Text]) -> Text {
  var out = csv.Writer.for_people(',')
  out.write_row(["sensor", "time", "counts", "fate", "orbit", "slice", "temperature_c", "copies"])
  for sensor in sensors {
    for judged in sensor.judged {
      sample = judged.sample
      counts = sample.counts.map(agreed => "{agreed}") else ""
      start: List<Text> = [sensor.name, show.iso_time(sample.time), counts]
      out.write_row(start + fate_cells(judged) + [describe_copies(sample.copies, dump_names)])
    }
  }

  out.take_text()
}

fn fate_cells(judged: Judged) -> List<Text> {
  match judged.fate {
    :kept(at) => ["kept", "{at.orbit + 1}", "{at.slice + 1}", "{show.celsius(at.temperature)}"]
    :dropped(reason) => [reason.label, "", "", ""]
  }
}

pub fn describe_copies(copies: [Received], dump_names: [Text]) -> Text {
  copies.map(one => "{dump_names[one.dump]} line {one.line}: {one.counts}").join(" | ")
}
