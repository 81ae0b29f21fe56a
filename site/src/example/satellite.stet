// A made-up satellite in low orbit. Its curves have plausible shapes, and model nothing real.
import math { tau }

pub const period_seconds = 5676
pub const shadow_seconds = 2124

// A part tends toward `cold` in shadow and `hot` in sunlight, with a lag in minutes. `drift` is how
// far it wanders from orbit to orbit, and its calibration table runs from `least` to `most`.
pub table Part | label: Str | cold: F64 | hot: F64 | lag: F64 | drift: F64 | least: Int
    | most: Int {
  array        | "ARRAY"        | -52.0 | 58.0 | 11.0 | 7.0 | -60 | 60
  battery      | "BATTERY"      | 2.0   | 21.0 | 42.0 | 1.1 | -20 | 40
  camera       | "CAMERA"       | -14.0 | 27.0 | 26.0 | 2.2 | -30 | 50
  radio        | "RADIO"        | 6.0   | 24.0 | 30.0 | 1.2 | -20 | 60
  star_tracker | "STAR_TRACKER" | -24.0 | 4.0  | 20.0 | 1.8 | -40 | 30
}

// `seconds` counts from the first shadow entry.
pub fn Part.celsius_at(self, seconds: Int) -> F64 {
  orbits = F64(seconds) / F64(period_seconds)
  wander = 0.7 * (orbits * tau / 6.3 + F64(Int(self))).sin() + 0.3 * (orbits * tau * 1.37).sin()
  extra = if self is :radio { downlink_heat(seconds) } else { 0.0 }
  @steady_celsius_at(seconds.floor_mod(period_seconds)) + @drift * wander + extra
}

// The cycle that the part would settle into if every orbit were the same.
pub fn Part.steady_celsius_at(self, seconds: Int) -> F64 {
  (night, day) = (@decay(shadow_seconds), @decay(period_seconds - shadow_seconds))
  at_entry = (1.0 - day) / (1.0 - night * day)
  warmth = if seconds < shadow_seconds {
    at_entry * @decay(seconds)
  } else {
    1.0 - (1.0 - at_entry * night) * @decay(seconds - shadow_seconds)
  }

  @cold + (@hot - @cold) * warmth
}

fn Part.decay(self, seconds: Int) -> F64 { (-F64(seconds) / (60.0 * @lag)).exp() }

// The radio warms up whenever it passes over the ground station.
fn downlink_heat(seconds: Int) -> F64 {
  since_pass = F64((seconds - 3500).floor_mod(23_500)) / 330.0
  22.0 * since_pass * (-since_pass).exp()
}

// A thermistor in a voltage divider, read by a 12-bit converter.
pub fn counts_for(celsius: F64) -> Int {
  resistance = (3000.0 * (1.0 / (celsius + 273.15) - 1.0 / 273.15)).exp()
  (4095.0 * resistance / (1.0 + resistance)).round().to_int_clamped(0, 4095)
}
