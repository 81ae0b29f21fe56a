// Compares a folded curve with a thermal model, which is a table by milliseconds after shadow
// entry.
import ./fold { Summary }
import ./lookup { Table }

// In thousandths of a degree. It's positive where the satellite is warmer than its model.
pub data Gap { at_ms: Int, amount: Int }

pub data Comparison { slices: Int, mean: Int, widest: Gap }

// Each median is compared with the model at the middle of its slice. A slice that's empty, or that
// the model doesn't reach, takes no part.
pub fn compare(curve: [Summary?], model: Table, period: Int) -> Comparison? {
  var gaps = List<Gap>()
  for slice, summary in curve {
    at_ms = (2 * slice + 1) * period / (2 * curve.size)
    measured = summary else continue
    predicted = model.temperature_at(at_ms) else continue
    gaps.push(Gap { at_ms, amount: measured.median - predicted })
  }

  widest = try gaps.max_by(gap => gap.amount.abs())
  Comparison { slices: gaps.size, mean: gaps.sum(gap => gap.amount) / gaps.size, widest }
}
