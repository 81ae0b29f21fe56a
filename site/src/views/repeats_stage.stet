// How the dumps overlap, and where their copies of a sample conflict.
import fields
import extra/data_table { DataTable, column }
import ../charts/axis { Axis, side }
import ../charts/coverage
import ../formats/export
import ../formats/show
import ../project
import ../rules/pipeline { Sensor }
import ../rules/units { Instant }
import ./plot { XLabels }

data Conflict { time: Instant, utc: Text, sensor: Text, copies: Text }
Conflict is fields.Fields

fn conflicts_of(sensor: Sensor, dump_names: [Text]) -> List<Conflict> {
  sensor.dropped_as(:conflicting).map(sample => Conflict {
    time: sample.time,
    utc: show.utc(sample.time),
    sensor: sensor.name,
    copies: export.describe_copies(sample.copies, dump_names),
  })
}

live conflicts = project.sensors.flat_map(sensor => conflicts_of(sensor, project.dump_names))

pub view RepeatsStage() {
  live columns = [
    column("utc", "Time (UTC)"),
    column("sensor", "Sensor", filter: true),
    column("copies", "Counts in each copy", cell_class: "wrap"),
  ]
  live table =
    data_table.table(@conflicts, one => "{one.sensor} {one.time}", @columns, default_sort: "utc")

  <div class="detail">
    <section class="panel">
      <h2>"Where the dumps overlap"</h2>
      <p class="muted">
        "A sample is one sensor at one instant. However often it's received, it counts once."
      </p>
      <Coverage/>
    </section>
    <section class="panel">
      <h2>"Conflicting copies"</h2>
      <p class="muted">
        "If the copies of a sample disagree, none is used. To settle it, correct the line or switch its dump off."
      </p>
      <DataTable table={@table} label="Conflicts" empty="All the copies agree."/>
    </section>
  </div>
}

view Coverage() {
  live times = project.used_contents.map(dump => coverage.times_in(dump))

  all_times = @times.flatten()
  x = Axis.of_times(all_times.min() else return, all_times.max() else return)

  <div class="lanes">
    for at, dump in project.all_dumps {
      if dump.is_used {
        <Lane title={dump.title()} marks={coverage.marks(@times[at], x)}/>
      }
    }
    <Lane
      title="Conflicts"
      marks={coverage.marks(@conflicts.map(one => one.time), x)}
      is_flagged={true}
    />
    <XLabels x={x}/>
  </div>
}

view Lane(title: Str, marks: Str, is_flagged: Bool = false) {
  <span class="lane-title">{title}</span>
  <svg
    viewBox="0 0 {side} {side}"
    preserveAspectRatio="none"
    role="img"
    aria-label="Times of {title}"
  >
    <path class="dots" class.flagged={is_flagged} d={marks}/>
  </svg>
}
