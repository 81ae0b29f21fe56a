// The finished curves and the verdicts on the model, to read, copy or download.
import browser
import icons { Icon }
import extra/data_table { DataTable, column }
import widgets/toasts
import ../formats/export
import ../project
import ../rules/parts { Part }
import ./correlation_panel { CorrelationPanel }
import ./smoothing
import ./warnings { MadeUpWarning, CurveWarnings }

fn curves() -> Text { export.curves_csv(project.sensors, project.plan) }

fn download_samples() {
  Files.download(File([export.samples_csv(project.sensors, project.dump_names)], "samples.csv"))
}

fn download_modes(by_mode: [Part], period: Int) {
  text = export.mode_curves_csv(by_mode, project.plan, period)
  Files.download(File([text], "mode_curves.csv"))
}

action copy_curves() {
  skip if running

  if await Clipboard.write(curves()) {
    toasts.show("Copied the curves.", kind: :success)
  } else {
    toasts.show("This browser wouldn't copy them. Download them instead.", kind: :error)
  }
}

pub view ExportStage(period: Int) {
  live overall = parts.overall(project.sensors, project.plan)
  live by_mode =
    parts.of_modes(project.sensors, project.mode_names, project.orbit_modes, project.plan)

  <div class="detail">
    <div class="panel notices">
      <MadeUpWarning/>
      <Caveats/>
      <CurveWarnings/>
    </div>
    <CorrelationPanel all={@overall + @by_mode} period={period}/>
    <CurvesPanel on.download_modes={download_modes(@by_mode, period)}/>
  </div>
}

view CurvesPanel(on.download_modes) {
  live columns = [
    column("sensor", "Sensor", filter: true),
    column("slice", "Slice"),
    column("from_deg", "From (°)"),
    column("from_min", "From (min)"),
    column("to_min", "To (min)"),
    column("samples", "Samples"),
    column("low_c", "Low (°C)", numeric: true),
    column("median_c", "Median (°C)", numeric: true),
    column("high_c", "High (°C)", numeric: true),
    column("smoothed_c", "Smoothed (°C)", numeric: true),
  ].filter(one => smoothing.is_on or one.field != "smoothed_c")
  live rows = export.curve_rows(project.sensors, project.plan)
  live table = data_table.table(@rows, row => "{row.sensor} {row.slice}", @columns)

  <section class="panel curves">
    <header>
      <h2>"Low, median and high through the orbit"</h2>
      <div class="row">
        <button class="ghost" on.click={download_samples()}>"Download every sample's fate"</button>
        <button class="ghost" on.click={on.download_modes()}>"Download every mode's curves"</button>
        <button on.click={copy_curves()}><Icon name={icons.clipboard}/>"Copy curves"</button>
        <button class="primary" on.click={Files.download(File([curves()], "curves.csv"))}>
          <Icon name={icons.download}/>"Download curves"
        </button>
      </div>
    </header>
    <p class="muted">
      "Every sensor has a row for every slice, as CSV. A slice with no samples has no temperatures."
    </p>
    <DataTable table={@table} label="Curves" cards={false}/>
  </section>
}

view Caveats() {
  clipped = project.sensors
    .filter(sensor => not sensor.dropped_as(:off_table).is_empty())
    .map(sensor => sensor.name)

  if not clipped.is_empty() {
    <p class="warning">
      "Some counts of {clipped.join(", ")} fell outside the calibration table, so the true extremes may lie beyond these."
    </p>
  }
  if project.unread_count > 0 {
    <p class="warning">
      "Some of what was pasted couldn't be read. The problems are listed under Paste."
    </p>
  }
}
