import ./project
import ./views/curve_chart { CurveChart }
import ./views/sensor_list { BySensor }

view Page() {
  <main>
    <h1>"Temperatures Folded by Orbit"</h1>
    period = project.period else return
    <BySensor>
      view detail(sensor) {
        <section class="panel">
          <h2>{sensor.name}</h2><CurveChart sensor={sensor} period={period}/>
        </section>
      }
    </BySensor>
  </main>
}
