// The orbits, laid on top of each other.
import ../project
import ./curve_chart { CurveChart }
import ./sensor_list { BySensor }

pub view FoldStage(period: Int) {
  <BySensor>
    view detail(sensor) {
      <section class="panel">
        <h2>{sensor.name}</h2><CurveChart sensor={sensor} period={period}/>
      </section>
    }
  </BySensor>
}
