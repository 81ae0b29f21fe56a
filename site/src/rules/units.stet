// The quantities that the stages pass to each other. All are exact, so two copies of a sample
// either agree or don't, and a sample on a boundary falls on a known side of it.
import time

// Milliseconds since the start of 1970, in UTC.
pub type Instant = Int where time.min_millis <= it <= time.max_millis

// A raw reading, which is a signed or an unsigned word of up to 32 bits.
pub type Counts = Int where -0x8000_0000 <= it <= 0xffff_ffff

// Thousandths of a degree Celsius, from absolute zero to well past where any satellite boils.
pub type Millidegrees = Int where -273_150 <= it <= 10_000_000

// Degrees with three decimals, as a temperature or a difference is read and written.
pub type Celsius = Decimal(3)

pub const ms_per_minute = 60_000
