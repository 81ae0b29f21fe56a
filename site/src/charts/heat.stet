// Colors for temperatures, from blue through cream to red.
import ../rules/fold { Summary }

pub data Color { red: Int, green: Int, blue: Int }

const stops = [
  Color { red: 45, green: 95, blue: 200 },
  Color { red: 125, green: 185, blue: 235 },
  Color { red: 245, green: 232, blue: 200 },
  Color { red: 250, green: 160, blue: 80 },
  Color { red: 215, green: 60, blue: 35 },
]

const shades_per_stop = 8

// `extremes` has the temperatures that get the first and the last color.
pub fn color_of(temperature: Int, extremes: [Int]) -> Color {
  [low, high] = extremes else return stops[2]
  if low == high { return stops[2] }
  shade = (temperature - low) * (stops.size - 1) * shades_per_stop / (high - low)
  (from, to) = (stops[shade / shades_per_stop], stops[shade.ceil_div(shades_per_stop)])
  step = shade % shades_per_stop
  Color {
    red: mix(from.red, to.red, step),
    green: mix(from.green, to.green, step),
    blue: mix(from.blue, to.blue, step),
  }
}

fn mix(from: Int, to: Int, step: Int) -> Int { from + (to - from) * step / shades_per_stop }

// Paints each slice that has samples by its median. The slices of one color share a path, so there
// are only a few shapes however many slices there are.
pub fn paint(curve: [Summary?], extremes: [Int], outline: fn(Int) -> Text) -> Map<Color, Text> {
  var shapes = Map<Color, Text>()
  for slice, summary in curve {
    found = summary else continue
    shapes.get_or_insert(color_of(found.median, extremes), "").add(outline(slice))
  }

  shapes
}

expect color_of(-5, [-5, 27]) == stops[0] and color_of(27, [-5, 27]) == stops[4]
expect color_of(-1, [-5, 27]) == Color { red: 85, green: 140, blue: 217 }
expect color_of(3, [3, 3]) == stops[2]
