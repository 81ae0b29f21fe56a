// The frame that every chart shares. Its drawing stretches to any size, and its labels are plain
// text round it, so they stay readable on a phone.
import ../charts/axis { Axis, side }

// `children` are SVG shapes, and `backdrop` is HTML that lies under them. `on.point` has how far
// across the pointer is, from 0 to 1.
pub view Plot(label: Str, x: Axis, y: Axis, children: view(), backdrop: view(), on.point: F64) {
  <div class="plot">
    <span class="y-title">{y.title}</span>
    <div class="y-labels" aria-hidden="true">
      for at, tick in y.ticks key at {
        <span style.bottom="{tick.share * 100.0}%">{tick.label}</span>
      }
    </div>
    <div
      class="area"
      on.pointerdown={on.point(event.x / event.width)}
      on.pointermove={on.point(event.x / event.width)}
    >
      backdrop()
      <svg viewBox="0 0 {side} {side}" preserveAspectRatio="none" role="img" aria-label={label}>
        for at, tick in y.ticks key at {
          height = (1.0 - tick.share) * side
          <line class="rule" x1="0" x2={side} y1={height} y2={height}/>
        }
        children()
      </svg>
    </div>
    <XLabels x={x}/>
  </div>
}

pub view XLabels(x: Axis) {
  <div class="x-labels" aria-hidden="true">
    for at, tick in x.ticks key at {
      <span style.left="{tick.share * 100.0}%">{tick.label}</span>
    }
  </div>
  <span class="x-title">{x.title}</span>
}

// A strip of a chart's full height, between two shares of its width.
pub view Strip(from: F64, to: F64, children: view(), ...div) {
  <div
    class="strip"
    style.left="{(from * 100.0).round_to(2)}%"
    style.width="{((to - from) * 100.0).round_to(2)}%"
    ...
  >
    children()
  </div>
}
