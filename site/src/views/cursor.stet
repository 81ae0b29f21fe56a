// The slice that's being looked at, which the chart, the dial and the figures all follow.
import ../formats/show
import ../project
import ../rules/fold { Summary }
import ./smoothing

// It's kept as a share of the orbit, so it stays in place when the number of slices changes.
var share = 0.3

pub live slice =
  (@share * F64(project.plan.slices)).floor().to_int_clamped(0, project.plan.slices - 1)

pub fn move_to(new_share: F64) { @share = new_share }

pub view Readout(summary: Summary?, period: Int) {
  count = project.plan.slices
  (from, to) =
    (show.slice_start(@slice, count, period), show.slice_start(@slice + 1, count, period))

  <div class="readout">
    <input
      type="range"
      aria-label="Slice"
      min="1"
      max={count}
      value={@slice + 1}
      on.input={move_to((F64(value) - 0.5) / F64(count))}
    />
    <p>"{from} to {to} min, {(summary?.samples else 0).with_noun("sample", "samples")}"</p>
    <dl class.with-smoothed={smoothing.is_on}>
      <Figure name="Low" temperature={summary?.low}/>
      <Figure name="Median" temperature={summary?.median}/>
      <Figure name="High" temperature={summary?.high}/>
      if smoothing.is_on {
        <Figure name="Smoothed" temperature={summary?.smoothed}/>
      }
    </dl>
  </div>
}

view Figure(name: Str, temperature: Int?) {
  <div><dt>{name}</dt><dd>{temperature.map(known => show.temperature(known)) else "–"}</dd></div>
}
