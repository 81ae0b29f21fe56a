// The ways that README.md lets a value, a line or a file be spelled.
import random { Rng }
import time
import ./drawn { one_of }
import ./model { decimal }

pub fn instant(edit rng: Rng, ms: Int) -> Text {
  date = time.date(Moment.from_ms(ms))
  spellings: List<Text> = [
    decimal(ms, 3),
    decimal(ms * 1000 + 999, 6),
    decimal(ms * 10_000 + 1, 7),
    "{clock(ms)}Z",
    "{clock(ms)}999Z",
    clock(ms).replace("T", " ").replace(":00.000", ""),
    "{clock(ms + 330 * 60_000)}+05:30",
    "{clock(ms - 480 * 60_000)}-08:00",
    "{basic(ms)}Z",
    "{basic(ms - 480 * 60_000).replace("00.000", "")}-0800",
    "{date.year}-{date.day_of_year().zero_pad(3)}{clock(ms)[10..]}",
  ]
  one_of(edit rng, spellings)
}

fn clock(ms: Int) -> Text { time.format_ms(Moment.from_ms(ms)).replace("Z", "") }

fn basic(ms: Int) -> Text { clock(ms).replace("-", "").replace(":", "") }

pub fn counts(edit rng: Rng, number: Int) -> Text {
  if number >= 0 and rng.chance(0.3) { "0x{number.hex(4)}" } else { "{number}" }
}

pub fn temperature(edit rng: Rng, millidegrees: Int) -> Text {
  decimal(millidegrees, 3).replace("-", one_of(edit rng, ["-", "−"]))
}

pub fn separator(edit rng: Rng) -> Text { one_of(edit rng, [",", ", ", ";", "\t", " ", "   "]) }

// A text that's being written, and how many lines it has so far.
pub data Sheet { text: Text = "", lines: Int = 0 }

// There may be a comment or a blank line above the row, or the mark that begins a new file.
pub fn Sheet.add_row(edit self, edit rng: Rng, cells: [Text], between: Str) {
  if rng.chance(0.1) { @text.add("\u{feff}") }
  if rng.chance(0.1) {
    @add_line(edit rng, one_of(edit rng, ["", "  ", "# 0,BATT,1"]))
  }

  is_quoted = not between.has(' ') and rng.chance(0.2)
  @add_line(edit rng, cells.map(cell => if is_quoted { "\"{cell}\"" } else { cell }).join(between))
}

fn Sheet.add_line(edit self, edit rng: Rng, line: Str) {
  @text.add(line)

  // A line feed straight after a carriage return would be part of the same ending.
  @text.add(if @text.ends_with("\r") { "\r" } else { one_of(edit rng, ["\n", "\r\n", "\r"]) })
  @lines += 1
}
