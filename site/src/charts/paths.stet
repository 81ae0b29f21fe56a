// Turns curves and samples into the text of SVG paths.
import ../rules/fold { Summary }
import ../rules/lookup { Point }
import ./axis { Axis, side }

// Shares of a chart's width and height, from its bottom left corner.
pub data Spot { x: F64, y: F64 }

// Neighboring slices, from `start` up to but not including `end`.
pub data Span { start: Int, end: Int }

fn Spot.text(self) -> Text {
  (x, y) = ((@x * side).round(), ((1.0 - @y) * side).round())
  "{x.to_int_clamped(-100_000, 100_000)} {y.to_int_clamped(-100_000, 100_000)}"
}

pub fn spots_of(points: [Point], x: Axis, y: Axis) -> List<Spot> {
  points.map(point => Spot { x: x.share(point.input), y: y.share(point.temperature) })
}

pub fn line(spots: [Spot]) -> Text {
  if spots.is_empty() { "" } else { "M" + spots.map(spot => spot.text()).join("L") }
}

// Each dot is a line of no length, which a round cap makes visible. Those that coincide are drawn
// once.
pub fn dots(spots: [Spot]) -> Text {
  Set.of(spots.map(spot => "M{spot.text()}h0")).keys().join("")
}

pub fn spans(curve: [Summary?], are_empty: Bool) -> List<Span> {
  var found = List<Span>(), start = 0
  for run in curve.chunks_by(summary => summary is none) {
    if (run[0] is none) == are_empty { found.push(Span { start, end: start + run.size }) }
    start += run.size
  }

  found
}

pub fn median_line(curve: [Summary?], y: Axis) -> Text {
  line_through(curve, summary => y.share(summary.median))
}

pub fn smoothed_line(curve: [Summary?], y: Axis) -> Text {
  line_through(curve, summary => y.share(summary.smoothed))
}

// The line stops at each empty slice, and starts again after it.
fn line_through(curve: [Summary?], height: fn(Summary) -> F64) -> Text {
  spans(curve, false).map(span => line(edge(curve, span, height))).join("")
}

// The area from the lows to the highs, with the same gaps.
pub fn band(curve: [Summary?], y: Axis) -> Text {
  var path = ""
  for span in spans(curve, false) {
    highs = edge(curve, span, summary => y.share(summary.high))
    lows = edge(curve, span, summary => y.share(summary.low))
    path.add("{line(highs + lows.reversed())}Z")
  }

  path
}

// Passes through the middle of each slice, and runs level out to the span's two ends.
fn edge(curve: [Summary?], span: Span, height: fn(Summary) -> F64) -> List<Spot> {
  count = F64(curve.size)
  var middles = List<Spot>()
  for slice in span.start..span.end {
    summary = curve[slice] else panic("the span has no empty slices")
    middles.push(Spot { x: (F64(slice) + 0.5) / count, y: height(summary) })
  }

  middles.insert(0, Spot { x: F64(span.start) / count, y: middles[0].y })
  middles.push(Spot { x: F64(span.end) / count, y: middles[middles.size - 1].y })
  middles
}

// The lowest and the highest temperature of a curve, or nothing if it's all empty.
pub fn extremes(curve: [Summary?]) -> List<Int> {
  low = curve.filter_map(summary => summary?.low).min() else return []
  high = curve.filter_map(summary => summary?.high).max() else return []
  [low, high]
}
