// How quantities are written, on the page and in the exports.
import time
import ../rules/units { Celsius, Instant, ms_per_minute }

pub type Hundredths = Decimal(2)

pub fn celsius(millidegrees: Int) -> Celsius { Celsius.units(millidegrees) }

// A temperature to read at a glance, such as "−12.3 °C".
pub fn temperature(millidegrees: Int) -> Text {
  tenths = (millidegrees.abs() + 50) / 100
  sign = if millidegrees < 0 and tenths > 0 { "−" } else { "" }
  "{sign}{tenths / 10}.{tenths % 10} °C"
}

// A difference in full, such as "+1.500 °C".
pub fn difference(millidegrees: Int) -> Text {
  sign = if millidegrees > 0 { "+" } else if millidegrees < 0 { "−" } else { "" }
  "{sign}{celsius(millidegrees.abs())} °C"
}

pub fn in_minutes(ms: Int) -> Hundredths { ratio(ms, ms_per_minute) }

pub fn minutes(ms: Int) -> Text { "{(F64(ms) / F64(ms_per_minute)).to_fixed(1)} min" }

// As many decimals as a period may be given with, such as "94.625 minutes" or "100 minutes".
pub fn minutes_in_full(ms: Int) -> Text {
  "{(F64(ms) / F64(ms_per_minute)).to_fixed(3).without_trailing_zeros().with_commas()} minutes"
}

pub fn ratio(numerator: Int, denominator: Int) -> Hundredths {
  Hundredths.from_ratio(numerator, denominator, :half_up) else panic("the denominator is positive")
}

// The minutes after shadow entry at which a slice begins, in an orbit that lasts `period`.
pub fn slice_start(slice: Int, count: Int, period: Int) -> Hundredths {
  ratio(slice * period, count * ms_per_minute)
}

pub fn iso_time(instant: Instant) -> Text {
  time.format_ms(Moment.from_ms(instant)).replace(".000Z", "Z")
}

// A time in UTC, such as "2027-01-05 10:30:00".
pub fn utc(instant: Instant) -> Text { iso_time(instant).replace("T", " ").replace("Z", "") }

// Such as "a, b and c".
pub fn list(items: [Text], last: Str = "and") -> Text {
  if items.size < 2 { return items.join("") }
  "{items[..items.size - 1].join(", ")} {last} {items[items.size - 1]}"
}

expect "{slice_start(1, 8, 9 * ms_per_minute)}" == "1.13"
expect temperature(-12_350) == "−12.4 °C" and temperature(-49) == "0.0 °C"
expect utc(1_799_145_000_000) == "2027-01-05 10:30:00" and utc(250) == "1970-01-01 00:00:00.250"
