// A sensor's raw counts over time, and the stretches in which it was stuck.
import fields
import extra/data_table { column }
import ../charts/axis { Axis }
import ../charts/paths { Spot }
import ../formats/show { Hundredths }
import ../project
import ../rules/pipeline { Sensor, Stretch }
import ../rules/stuck { Reading }
import ../rules/units { ms_per_minute }
import ./plot { Plot, Strip }
import ./sensor_list { BySensor }
import ./setting_fields { StuckRuleFields }

data Masked { from: Text, to: Text, minutes: Hundredths, samples: Int, counts: Int }
Masked is fields.Fields

fn masked(stretch: Stretch) -> Masked {
  Masked {
    from: show.utc(stretch.from),
    to: show.utc(stretch.to),
    minutes: show.ratio(stretch.to - stretch.from, ms_per_minute),
    samples: stretch.samples,
    counts: stretch.counts,
  }
}

fn scatter(readings: [Reading], x: Axis, y: Axis) -> Text {
  paths.dots(readings.map(one => Spot { x: x.share(one.time), y: y.share(one.counts) }))
}

pub view MaskStage() {
  <BySensor sensors={project.sensors}>
    view detail(sensor) {
      <section class="panel">
        <header>
          <h2>"{sensor.name}, as it was received"</h2>
          <TrustSwitch name={sensor.name}/>
        </header>
        <StuckRuleFields/>
        <CountsChart sensor={sensor}/>
      </section>
      <MaskedPanel key={sensor.name} rows={sensor.stretches.map(stretch => masked(stretch))}/>
    }
  </BySensor>
}

view TrustSwitch(name: Text) {
  <label>
    <input
      type="checkbox"
      role="switch"
      checked={project.settings.trusted.has(name)}
      on.change={project.adjust(it => it.trust(name, checked))}
    />
    "Never mask this sensor"
  </label>
}

view CountsChart(sensor: Sensor) {
  readings = sensor.readings()
  stuck = sensor.dropped_as(:stuck).filter_map(sample => pipeline.reading_of(sample))
  x = Axis.of_times(readings.first()?.time else return, readings.last()?.time else return)
  y = Axis.around("Counts", readings.map(one => Int(one.counts)))

  <Plot label="Counts of {sensor.name} over time" x={x} y={y}>
    view backdrop() {
      for stretch in sensor.stretches key stretch.from {
        <Strip class="masked" from={x.share(stretch.from)} to={x.share(stretch.to)}/>
      }
    }
    <path class="dots" d={scatter(readings, x, y)}/>
    <path class="dots flagged" d={scatter(stuck, x, y)}/>
  </Plot>
  <ul class="legend">
    <li class="key-dot">"Sample"</li>
    <li class="key-dot flagged">"Masked"</li>
  </ul>
}

view MaskedPanel(rows: List<Masked>) {
  live columns = [
    column("from", "From (UTC)"),
    column("to", "To (UTC)"),
    column("minutes", "Minutes"),
    column("samples", "Samples"),
    column("counts", "Stuck at"),
  ]
  live table = data_table.table(rows, row => row.from, @columns)

  <section class="panel">
    <h2>"Stuck stretches"</h2>
    <data_table.Table
      table={@table}
      label="Masked stretches"
      empty="Nothing is masked for this sensor."
    />
    <data_table.Footer table={@table}/>
  </section>
}
