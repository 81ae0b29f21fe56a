// The median of some temperatures, and what a claim means by it.
import ./units { Millidegrees }

pub fn median_of(rising: [Millidegrees]) -> Millidegrees {
  require rising.size > 0
  claim is_median(result, rising)

  (rising[(rising.size - 1) / 2] + rising[rising.size / 2] + 1).floor_div(2)
}

// The median of an even number is halfway between the middle two, with a half rounded up.
pub spec fn is_median(median: Int, rising: [Millidegrees]) -> Bool {
  half = rising.size / 2
  if rising.size % 2 == 1 { return median == rising[half] }
  half > 0 and 0 <= 2 * median - (rising[half - 1] + rising[half]) <= 1
}
