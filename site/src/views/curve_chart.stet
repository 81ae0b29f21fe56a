// One sensor's low, median and high through the orbit, over the samples that they came from.
import icons { Icon }
import ../charts/axis { Axis, side }
import ../charts/paths
import ../charts/traces { Trace }
import ../project
import ../rules/fold { Summary }
import ../rules/pipeline { Sensor }
import ../rules/units { ms_per_minute }
import ./cursor
import ./mode_choice
import ./plot { Plot, Strip }
import ./smoothing

pub var is_unfolded = false
var picked_orbit: Int? = none

pub view CurveChart(sensor: Sensor, period: Int) {
  live phase = Axis.spanning("Minutes after entering shadow", 0, period, unit: ms_per_minute)
  live model = project.model.table_for(sensor.name, mode_choice.mode)?.points else []
  live y =
    Axis.of_temperatures(paths.extremes(sensor.curve) + @model.map(point => Int(point.temperature)))
  live model_line = paths.line(paths.spots_of(@model, @phase, @y))
  live drawn = traces.of(sensor, project.plan.orbits, @y)
  live timeline = if @is_unfolded { traces.timeline(@drawn) } else { none }

  <div class.unfolded={@is_unfolded}>
    <Plot
      label="Temperatures of {sensor.name}"
      x={@timeline else @phase}
      y={@y}
      on.point={if not @is_unfolded { cursor.move_to(value) }}
    >
      view backdrop() { <Backdrop curve={sensor.curve}/> }
      <path class="band folded-only" d={paths.band(sensor.curve, @y)}/>
      for one in @drawn { <OrbitDots of={one} timeline={@timeline}/> }
      <path class="model folded-only" d={@model_line}/>
      <path class="median folded-only" d={paths.smoothed_line(sensor.curve, @y)}/>
    </Plot>
    <footer class="row">
      <ul class="legend">
        <li class="key-dot">"Sample"</li>
        <li class="key-median folded-only">
          if smoothing.is_on { "Smoothed median" } else { "Median" }
        </li>
        <li class="key-band folded-only">"Low to high"</li>
        if not @model.is_empty() { <li class="key-model folded-only">"Model"</li> }
        if sensor.curve.has(none) { <li class="key-hatched folded-only">"No samples"</li> }
      </ul>
      <Controls numbers={@drawn.map(one => one.number)}/>
    </footer>
  </div>
}

view Backdrop(curve: List<Summary?>) {
  count = F64(curve.size)

  <div class="folded-only">
    if mode_choice.shadow_share > 0.0 {
      <Strip class="shadow" from={0.0} to={mode_choice.shadow_share}>"Shadow"</Strip>
      <Strip class="sunlight" from={mode_choice.shadow_share} to={1.0}>"Sunlight"</Strip>
    }
    for gap in paths.spans(curve, true) key gap.start {
      <Strip class="hatched" from={F64(gap.start) / count} to={F64(gap.end) / count}/>
    }
    <Strip class="cursor" from={F64(cursor.slice) / count} to={F64(cursor.slice + 1) / count}/>
  </div>
}

// On a timeline, the same dots are squeezed into their orbit's place, and CSS animates the move.
view OrbitDots(of: Trace, timeline: Axis?) {
  from = timeline?.share(of.orbit.start) else 0.0
  to = timeline?.share(of.orbit.end) else 1.0

  <path
    class="dots trace"
    class.picked={@picked_orbit == of.number}
    d={of.dots}
    style.transform="translateX({from * side}px) scaleX({to - from})"
  />
}

view Controls(numbers: List<Int>) {
  live shown = numbers.first_where(number => @picked_orbit == number)

  <div class="row end">
    <select aria-label="Pick out an orbit" value={@shown} on.change={@picked_orbit = value}>
      <option value="">"All orbits"</option>
      for number in numbers { <option value="{number}">"Orbit {number}"</option> }
    </select>
    <button on.click={@is_unfolded = not @is_unfolded}>
      if @is_unfolded {
        <Icon name={icons.fold_horizontal}/> "Refold"
      } else {
        <Icon name={icons.unfold_horizontal}/> "Unfold"
      }
    </button>
  </div>
}
