// An orbit seen from above, with the Sun to the right. The satellite goes counterclockwise, and the
// middle of its shadow is on the left.
import math { tau }

pub data Ring { shadow_share: F64, slices: Int }

// The SVG rotation that carries a thing from the right of the ring to this share of the orbit.
pub fn Ring.degrees_at(self, share: F64) -> F64 { 180.0 - 360.0 * (share - @shadow_share / 2.0) }

fn Ring.point(self, share: F64, radius: Int) -> Text {
  angle = @degrees_at(share) * tau / 360.0
  "{(F64(radius) * angle.cos()).to_fixed(1)} {(F64(radius) * angle.sin()).to_fixed(1)}"
}

// It's drawn in two halves, since one SVG arc can't make a whole circle.
fn Ring.arc(self, from: F64, to: F64, radius: Int) -> Text {
  bend = "A{radius} {radius} 0 0 0 "
  "M{@point(from, radius)}{bend}{@point((from + to) / 2.0, radius)}{bend}{@point(to, radius)}"
}

pub fn Ring.slice_arc(self, slice: Int, radius: Int) -> Text {
  @arc(F64(slice) / F64(@slices), F64(slice + 1) / F64(@slices), radius)
}

pub fn Ring.shadow(self, radius: Int) -> Text { "{@arc(0.0, @shadow_share, radius)}L0 0Z" }

test "the shadow is entered at the upper left, and left at the lower left" {
  ring = Ring { shadow_share: 0.25, slices: 4 }
  expect ring.slice_arc(0, 100) == "M-70.7 -70.7A100 100 0 0 0 -100.0 0.0A100 100 0 0 0 -70.7 70.7"
}
