// The buttons that choose which sensor the charts show.
import ../charts/axis { Axis, side }
import ../charts/paths
import ../formats/show
import ../rules/pipeline { Sensor }

var chosen_name = ""

// Draws the list, and `detail` for the chosen sensor beside it.
pub view BySensor(sensors: List<Sensor>, detail: view(Sensor)) {
  live chosen = sensors.find_where(sensor => sensor.name == @chosen_name) else 0

  sensor = sensors.get(@chosen) else return

  <div class="by-sensor">
    <div class="sensors" role="group" aria-label="Sensors">
      for at, other in sensors { <SensorButton sensor={other} is_chosen={at == @chosen}/> }
    </div>
    <div class="detail">detail(sensor)</div>
  </div>
}

view SensorButton(sensor: Sensor, is_chosen: Bool) {
  extremes = paths.extremes(sensor.curve)
  y = Axis.of_temperatures(extremes)

  <button
    class="plain tile"
    aria-label={sensor.name}
    aria-pressed={is_chosen}
    on.click={@chosen_name = sensor.name}
  >
    <strong>{sensor.name}</strong>
    <svg viewBox="0 0 {side} {side}" preserveAspectRatio="none" aria-hidden="true">
      <path class="band" d={paths.band(sensor.curve, y)}/>
      <path class="median" d={paths.median_line(sensor.curve, y)}/>
    </svg>
    <small>
      if extremes is [low, high] {
        "{show.temperature(low)} to {show.temperature(high)}"
      } else if sensor.calibration is none {
        "No calibration table"
      } else {
        "Nothing kept"
      }
    </small>
  </button>
}
