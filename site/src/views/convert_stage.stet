// A sensor's calibration table, and the counts that fell outside it.
import fields
import extra/data_table { column }
import ../charts/axis { Axis }
import ../charts/paths { Spot }
import ../formats/show
import ../project
import ../rules/lookup { Table }
import ../rules/pipeline { Sensor }
import ../rules/stuck { Reading }
import ./plot { Plot, Strip }
import ./sensor_list { BySensor }

data Refused { utc: Text, counts: Int, beyond: Int }
Refused is fields.Fields

fn refused(reading: Reading, calibration: Table) -> Refused {
  beyond =
    max(calibration.first_input() - reading.counts, reading.counts - calibration.last_input())
  Refused { utc: show.utc(reading.time), counts: reading.counts, beyond }
}

// A row of dots along the bottom. Counts that are off the chart are drawn at its edge.
fn rug(readings: [Reading], x: Axis) -> Text {
  paths.dots(readings.map(one => Spot { x: x.share(one.counts).clamp(0.0, 1.0), y: 0.025 }))
}

pub view ConvertStage() {
  <BySensor sensors={project.sensors}>
    view detail(sensor) {
      if sensor.calibration is some(calibration) {
        outside = sensor.dropped_as(:off_table).filter_map(sample => pipeline.reading_of(sample))
        <CalibrationPanel sensor={sensor} calibration={calibration} outside={outside}/>
        <RefusedPanel key={sensor.name} rows={outside.map(one => refused(one, calibration))}/>
      } else {
        <p class="alert warning">
          "{sensor.name} has no usable calibration table, so none of its samples is converted. Add one under Paste, with the name spelled just as it is here."
        </p>
      }
    }
  </BySensor>
}

view CalibrationPanel(sensor: Sensor, calibration: Table, outside: List<Reading>) {
  (first, last) = (calibration.first_input(), calibration.last_input())
  x = Axis.around("Counts", [Int(first), Int(last)])
  y = Axis.of_temperatures(calibration.points.map(point => Int(point.temperature)))
  points = paths.spots_of(calibration.points, x, y)

  <section class="panel">
    <h2>"{sensor.name}, from counts to degrees"</h2>
    <p class="muted">
      "The table covers {first} to {last} counts. It's read along straight lines between its points, and never beyond its ends."
    </p>
    if calibration.has_turn() {
      <p class="alert warning">"This table both rises and falls. Check it for a mistyped point."</p>
    }
    <Plot label="Calibration of {sensor.name}" x={x} y={y}>
      view backdrop() {
        <Strip class="hatched" from={0.0} to={x.share(first)}/>
        <Strip class="hatched" from={x.share(last)} to={1.0}/>
      }
      <path class="median" d={paths.line(points)}/>
      <path class="dots points" d={paths.dots(points)}/>
      <path class="dots" d={rug(sensor.readings(), x)}/>
      <path class="dots flagged" d={rug(outside, x)}/>
    </Plot>
    <ul class="legend">
      <li class="key-median">"Table"</li>
      <li class="key-dot">"Counts received"</li>
      <li class="key-dot flagged">"Counts refused"</li>
      <li class="key-hatched">"Not calibrated"</li>
    </ul>
  </section>
}

view RefusedPanel(rows: List<Refused>) {
  live columns = [
    column("utc", "Time (UTC)"), column("counts", "Counts"), column("beyond", "Past the end by"),
  ]
  live table = data_table.table(rows, row => row.utc, @columns)

  <section class="panel">
    <h2>"Outside the table"</h2>
    <data_table.Table
      table={@table}
      label="Refused samples"
      cards={false}
      empty="Every sample is inside the table."
    />
    <data_table.Footer table={@table}/>
  </section>
}
