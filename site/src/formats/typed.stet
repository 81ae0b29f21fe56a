// Reads the settings that are typed as text. Each reader returns none for what it refuses.
import ../rules/comparison { Tolerance }
import ../rules/modes { SettlingMinutes }
import ../rules/orbits { Minutes, PeriodMinutes }
import ../rules/smoothing { Smoothing }
import ../rules/units { Celsius }

pub fn read_period(text: Str) -> PeriodMinutes? {
  PeriodMinutes.of(try Minutes.read(try without_commas(text)))
}

// Unlike a period, it can't have both a comma and a leading sign or zero, as 0,050 does.
pub fn read_settling(text: Str) -> SettlingMinutes? {
  if text.has(',') and text[0] is not '1'..='9' { return none }
  SettlingMinutes.of(try (try without_commas(text)).to_int())
}

pub fn read_smoothing(text: Str) -> Smoothing? { Smoothing.of(try text.to_int()) }

pub fn read_tolerance(text: Str) -> Tolerance? { Tolerance.of(try Celsius.read(text)) }

// A comma may only come between thousands, so that 94,6 isn't taken for 946.
fn without_commas(text: Str) -> Text? {
  plain = text.replace(",", "")
  if text == plain or text == plain.with_commas() { plain } else { none }
}
