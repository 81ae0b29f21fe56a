// The median curve, wrapped round the Earth.
import ../charts/heat
import ../charts/paths
import ../charts/ring { Ring }
import ../formats/show
import ../rules/fold { Summary }
import ./cursor
import ./mode_choice

const orbit_radius = 78

pub view Dial(curve: List<Summary?>) {
  live orbit = Ring { shadow_share: mode_choice.shadow_share, slices: curve.size }
  live extremes = paths.extremes(curve)
  live arcs = heat.paint(curve, @extremes, slice => @orbit.slice_arc(slice, orbit_radius))

  <svg
    class="dial"
    viewBox="-110 -110 220 220"
    role="img"
    aria-label="The median temperature round the orbit"
  >
    <Gradients/>
    if mode_choice.shadow_share > 0.0 {
      <circle r="110" fill="url(#daylight)"/>
      <path class="night" d={@orbit.shadow(111)}/>
    }
    <circle r="46" fill="url(#earth)"/>
    <circle class="track" r={orbit_radius}/>
    for color, arc in @arcs {
      <path class="arc" d={arc} stroke="rgb({color.red} {color.green} {color.blue})"/>
    }
    <g transform="rotate({@orbit.degrees_at(0.0)})">
      <line class="entry" x1="52" x2="94"/>
      <text transform="translate(98 0) rotate(90)">"Shadow entry"</text>
    </g>
    <Satellite degrees={@orbit.degrees_at((F64(cursor.slice) + 0.5) / F64(curve.size))}/>
  </svg>
  if @extremes is [low, high] {
    <p class="heat-key">{show.temperature(low)} <span></span> {show.temperature(high)}</p>
  }
}

view Satellite(degrees: F64) {
  <g class="satellite" transform="rotate({degrees}) translate({orbit_radius} 0)">
    <rect class="wing" x="-17" y="-3.5" width="34" height="7" rx="1"/>
    <rect x="-5" y="-5.5" width="10" height="11" rx="2"/>
  </g>
}

view Gradients() {
  <defs>
    <radialGradient id="daylight">
      <stop offset="0.4" stop-color="#ffc882" stop-opacity="0.35"/>
      <stop offset="1" stop-color="#ffc882" stop-opacity="0"/>
    </radialGradient>
    <radialGradient id="earth" cx="1" cy="0.5" r="1">
      <stop offset="0" stop-color="#9fd8ff"/>
      <stop offset="0.45" stop-color="#2f74c8"/>
      <stop offset="0.8" stop-color="#14264a"/>
    </radialGradient>
  </defs>
}
