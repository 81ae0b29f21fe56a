// Every orbit on a row of its own, where it can be put into the fold or left out.
import fields
import extra/data_table { column }
import ../charts/heat
import ../charts/paths
import ../formats/show
import ../project
import ../rules/fold { Placed }
import ../rules/orbits { Orbit }
import ../rules/pipeline { Sensor }
import ../rules/units { Instant }

data OrbitRow {
  number: Int,
  start: Instant,
  end: Instant,
  length: Int,
  samples: Int,
  mode: Text?,
  is_folded: Bool,
}

OrbitRow is fields.Fields

fn OrbitRow.orbit(self) -> Orbit { Orbit { start: @start, end: @end } }

fn rows_for(
  plan: pipeline.Plan,
  modes: [Text?],
  by_orbit: Map<Int, List<Placed>>,
) -> List<OrbitRow> {
  List.filled_by(plan.orbits.all.size, at => {
    orbit = plan.orbits.all[at]
    OrbitRow {
      number: at + 1,
      start: orbit.start,
      end: orbit.end,
      length: orbit.length(),
      samples: by_orbit.get(at)?.size else 0,
      mode: modes[at],
      is_folded: not plan.left_out.has(at),
    }
  })
}

pub view OrbitTable(sensor: Sensor, period: Int) {
  live columns = [
    column("number", "Orbit", width: 96),
    column("start", "Shadow entry (UTC)", width: 180),
    column("length", "Length", width: 170),
    column("samples", "Kept", width: 80),
    column("mode", "Mode"),
    column("strip", "Through the orbit", cell_class: "heat-cell", has_data: false),
  ].filter(one => one.field != "mode" or not project.mode_names.is_empty())
  live by_orbit = sensor.judged.filter_map(one => one.fate.placed()).group_by(one => Int(one.orbit))
  live extremes = paths.extremes(sensor.curve)
  live rows = rows_for(project.plan, project.orbit_modes, @by_orbit)
  live table = data_table.table(@rows, row => "{row.start}", @columns)

  <section class="panel orbits">
    <h2>
      "{@rows.count(row => row.is_folded)} of {@rows.size.with_noun("orbit", "orbits")} folded"
    </h2>
    <p class="muted">
      "Untick an orbit to leave it out for every sensor. One that's more than a tenth off the typical {show.minutes(period)} starts out unticked, since a shadow entry is probably missing or wrong."
    </p>
    <data_table.Table table={@table} label="Orbits" cards={false}>
      view cell(row, field) {
        match field {
          "number" => <FoldBox row={row}/>
          "start" => "{show.utc(row.start)}"
          "length" => {
            if not row.orbit().is_regular(period) {
              <span class="badge warning">"irregular"</span> " "
            }
            {show.minutes(row.length)}
          }
          "mode" => if row.mode is some(name) { {name} } else { <i class="muted">"no mode"</i> }
          "strip" => <HeatStrip kept={@by_orbit.get(row.number - 1) else []} extremes={@extremes}/>
          else => "{@table.cell_text(row, field)}"
        }
      }
    </data_table.Table>
    <data_table.Footer table={@table}/>
  </section>
}

view FoldBox(row: OrbitRow) {
  <label>
    <input
      type="checkbox"
      aria-label="Fold orbit {row.number}"
      checked={row.is_folded}
      on.change={project.adjust(it => it.choose(row.orbit(), checked))}
    />
    "{row.number}"
  </label>
}

view HeatStrip(kept: List<Placed>, extremes: List<Int>) {
  slices = project.plan.slices
  cells = heat.paint(fold.fold(kept, slices, 1), extremes, slice => "M{slice} 0h1v1h-1Z")

  <svg
    class="heat-strip hatched"
    viewBox="0 0 {slices} 1"
    preserveAspectRatio="none"
    aria-hidden="true"
  >
    for color, outline in cells {
      <path d={outline} fill="rgb({color.red} {color.green} {color.blue})"/>
    }
  </svg>
}
