// How well the model fits each sensor, overall and in each mode.
import browser
import icons { Icon }
import extra/data_table { DataTable, column }
import ../formats/correlation { Row }
import ../project
import ../rules/comparison { Verdict }
import ../rules/parts { Part }
import ./setting_fields { ToleranceField }
import ./smoothing

table badge_for(verdict: Verdict) -> Literal {
  :no_model or :no_data => ""
  :failed               => "danger"
  :partial              => "warning"
  :passed               => "success"
}

pub view CorrelationPanel(all: List<Part>, period: Int) {
  live columns = [
    column("mode", "Mode"),
    column("sensor", "Sensor", filter: true),
    column("verdict", "Verdict", filter: true),
    column("orbits", "Orbits"),
    column("off_table", "Off table"),
    column("slices", "Slices"),
    column("mean_c", "Mean (°C)", numeric: true),
    column("rms_c", "RMS (°C)", numeric: true),
    column("worst_c", "Worst (°C)", numeric: true),
    column("worst_min", "At (min)", numeric: true),
  ]
  live rows = correlation.rows(all, project.model, period, project.settings.tolerance)
  live table = data_table.table(@rows, row => "{row.mode}\n{row.sensor}", @columns)

  fn download() {
    Files.download(File([correlation.to_csv(@rows)], "correlation.csv"))
  }

  <section class="panel correlation">
    <header>
      <h2>"Correlation"</h2>
      <ToleranceField/>
      <button on.click={download()}><Icon name={icons.download}/>"Download correlation"</button>
    </header>
    <p class="muted">
      "{smoothing.compared} minus model, at the middle of each slice. A curve passes only if every slice has samples, has a prediction, and is within the tolerance."
    </p>
    <Totals rows={@rows}/>
    <DataTable table={@table} label="Correlation" cards={false}>
      view cell(row, field) {
        match field {
          "mode" if row.mode.is_empty() => <i class="muted">"overall"</i>
          "verdict" => if Verdict.all.first_where(one => one.label == row.verdict)
              is some(verdict) {
            <span class="badge {badge_for(verdict)}">{row.verdict}</span>
          }
          else => "{@table.cell_text(row, field)}"
        }
      }
    </DataTable>
  </section>
}

// A failure shows here even if its row is on a later page.
view Totals(rows: List<Row>) {
  <p class="row totals">
    for verdict in Verdict.all {
      count = rows.count(row => row.verdict == verdict.label)
      if count > 0 {
        <span class="badge {badge_for(verdict)}">"{verdict.label}: {count.with_commas()}"</span>
      }
    }
  </p>
}
