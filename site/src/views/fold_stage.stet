// The orbits, laid on top of each other.
import ../formats/show
import ../project
import ../rules/comparison
import ../rules/pipeline { Reason, Sensor }
import ./cursor { Readout }
import ./curve_chart { CurveChart }
import ./dial { Dial }
import ./mode_choice { ModeChoice }
import ./orbit_table { OrbitTable }
import ./sensor_list { BySensor }
import ./setting_fields { SlicesField, SmoothingField }
import ./smoothing
import ./warnings { CurveWarnings }

live in_mode = mode_choice.mode.map(name => " in {name}") else ""

pub view FoldStage(period: Int) {
  <ModeChoice/>
  <BySensor sensors={mode_choice.sensors}>
    view detail(sensor) {
      if sensor.curve.all(summary => summary is none) {
        <NothingKept sensor={sensor}/>
      } else {
        <div class="fold">
          <CurvePanel sensor={sensor} period={period}/>
          <aside class="panel dark" aria-label="One slice">
            <Dial curve={sensor.curve}/>
            <Readout summary={sensor.curve[cursor.slice]} period={period}/>
          </aside>
        </div>
      }
      // Every orbit is listed with its own samples, whichever mode is chosen.
      if project.sensors.first_where(one => one.name == sensor.name) is some(whole) {
        <OrbitTable sensor={whole} period={period}/>
      }
    }
  </BySensor>
}

view CurvePanel(sensor: Sensor, period: Int) {
  live off_table = sensor.dropped_as(:off_table).size

  <section class="panel">
    <header>
      <h2>
        "{sensor.name}{@in_mode}"
        if curve_chart.is_unfolded { ", orbit after orbit" } else { " through one orbit" }
      </h2>
      <div class="row"><SlicesField/><SmoothingField/></div>
    </header>
    <CurveChart sensor={sensor} period={period}/>
    <ModelComparison sensor={sensor} period={period}/>
    if @off_table > 0 {
      <p class="warning caveat">
        "{@off_table.with_noun("sample", "samples")} fell outside the calibration table, so the true extremes may lie beyond this curve."
      </p>
    }
    <CurveWarnings/>
  </section>
}

view ModelComparison(sensor: Sensor, period: Int) {
  model = project.model.table_for(sensor.name, mode_choice.mode) else return
  found = comparison.compare(sensor.curve, model, period) else return

  <p class="comparison">
    "{smoothing.compared} minus model averages " <b>{show.difference(found.mean)}</b>
    " over {found.slices.with_noun("slice", "slices")}, with a root mean square of "
    <b>"{show.celsius(found.rms)} °C"</b> ", and reaches "
    <b>{show.difference(found.worst.amount)}</b>
    " at {show.in_minutes(found.worst.at_ms)} min."
  </p>
}

view NothingKept(sensor: Sensor) {
  reasons = Reason.all.filter(reason => not sensor.dropped_as(reason).is_empty())

  <section class="panel">
    <header>
      <h2>{sensor.name}</h2>
      <div class="row"><SlicesField/><SmoothingField/></div>
    </header>
    <p class="alert warning">
      "{sensor.name} has no curve{@in_mode}, since "
      if reasons.is_empty() {
        "none of its samples is in a folded orbit of that mode."
      } else {
        "all its samples were dropped: {reasons.map(reason => Text(reason.label)).join(", ")}."
      }
    </p>
    <CurveWarnings/>
  </section>
}
