// Where a value falls along one side of a chart, and where that side's labels go.
import ../formats/show
import ../rules/units { Instant, ms_per_minute }

// Every chart is drawn in a square of this size, which is then stretched to fit.
pub const side = 1000.0

const ms_per_day = 86_400_000
const clock_steps_in_minutes = [1, 2, 5, 10, 15, 30, 60, 120, 180, 360, 720]

// `share` runs from 0 at the axis's low end to 1 at its high end.
pub data Tick { share: F64, label: Text }

pub data Axis { title: Text, low: F64, high: F64, ticks: List<Tick> = [] }

pub fn Axis.share(self, value: Int) -> F64 { (F64(value) - @low) / (@high - @low) }

// An axis from `low` to `high`, with round labels that count in `unit`s.
pub fn Axis.spanning(title: Str, low: Int, high: Int, unit: Int = 1) -> Axis {
  require low < high

  var axis = Axis { title, low: F64(low), high: F64(high) }
  step = round_step(high - low, unit)
  for count in low.ceil_div(step)..=high.floor_div(step) {
    label = "{F64(count * step) / F64(unit)}".replace("-", "−")
    axis.ticks.push(Tick {
      share: axis.share(count * step),
      label: label.strip_suffix(".0") else label,
    })
  }

  axis
}

// The same, with a little room beyond the lowest and the highest of `values`.
pub fn Axis.around(title: Str, values: [Int], unit: Int = 1) -> Axis {
  (low, high) = (values.min() else 0, values.max() else 0)
  room = if low == high { unit } else { (high - low).ceil_div(12) }
  Axis.spanning(title, low - room, high + room, unit)
}

pub fn Axis.of_temperatures(millidegrees: [Int]) -> Axis {
  Axis.around("°C", millidegrees, unit: 1000)
}

// The labels are times of day, and dates at midnight.
pub fn Axis.of_times(first: Instant, last: Instant) -> Axis {
  span = max(last - first, 1)
  var axis = Axis {
    title: "{show.utc(first)} to {show.utc(last)} UTC",
    low: F64(first),
    high: F64(first + span),
  }

  step = clock_steps_in_minutes
      .map(minutes => minutes * ms_per_minute)
      .first_where(ms => span <= 6 * ms)
    else (span.ceil_div(6 * ms_per_day) * ms_per_day)
  for count in first.ceil_div(step)..=last.floor_div(step) {
    full = show.utc(count * step)
    label = if count * step % ms_per_day == 0 { full[5..10] } else { full[11..16] }
    axis.ticks.push(Tick { share: axis.share(count * step), label })
  }

  axis
}

// The smallest step that's 1, 2 or 5 times a power of ten units, and cuts `span` into ten or fewer.
fn round_step(span: Int, unit: Int) -> Int {
  var power = unit.ceil_div(1000)
  loop {
    for factor in [1, 2, 5] {
      if span < 10 * factor * power { return factor * power }
    }

    power *= 10
  }
}
