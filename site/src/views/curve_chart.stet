// One sensor's low, median and high through the orbit.
import ../charts/axis { Axis }
import ../charts/paths
import ../project
import ../rules/pipeline { Sensor }
import ../rules/units { ms_per_minute }
import ./cursor
import ./plot { Plot, Strip }

pub view CurveChart(sensor: Sensor, period: Int) {
  live x = Axis.spanning("Minutes after entering shadow", 0, period, unit: ms_per_minute)
  live y = Axis.of_temperatures(paths.extremes(sensor.curve))
  live count = F64(sensor.curve.size)

  <Plot label="{sensor.name} through one orbit" x={@x} y={@y} on.point={cursor.move_to(value)}>
    view backdrop() {
      if project.shadow_share > 0.0 {
        <Strip class="shadow" from={0.0} to={project.shadow_share}>"Shadow"</Strip>
        <Strip class="sunlight" from={project.shadow_share} to={1.0}>"Sunlight"</Strip>
      }
      for gap in paths.spans(sensor.curve, true) key gap.start {
        <Strip class="hatched" from={F64(gap.start) / @count} to={F64(gap.end) / @count}/>
      }
      <Strip class="cursor" from={F64(cursor.slice) / @count} to={F64(cursor.slice + 1) / @count}/>
    }
    <path class="band" d={paths.band(sensor.curve, @y)}/>
    <path class="median" d={paths.median_line(sensor.curve, @y)}/>
  </Plot>
  <ul class="legend">
    <li class="key-median">"Median"</li>
    <li class="key-band">"Low to high"</li>
    if sensor.curve.has(none) { <li class="key-hatched">"No samples"</li> }
  </ul>
}
