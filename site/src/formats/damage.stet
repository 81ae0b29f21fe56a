// Guesses whether a dump's row that can't be read is a damaged heading, as README.md says under
// "Damaged headings". Throughout, `names` has the last heading's columns after its time.
import ./cells

const hex_digits = ascii_set("0123456789abcdefABCDEF")
const time_marks = ascii_set("0123456789+-:. ")

// T comes before a time of day, W before a week, Z stands for UTC, and E begins the exponent of a
// number of seconds. All but W can be small.
const time_letters = ascii_set("ETWZetz")

// The shortest dates are a day of the year, 2027-005, and a day of a week, 2027-W01-2.
const least_digits_in_date = 7

pub fn may_be_new_heading(row: [Text], names: [Text]) -> Bool {
  // After a sound time, a heading has been run on, and needs a word for its own time too. A row
  // with fewer words does no harm, since the lines below such a heading are refused for their
  // width.
  has_time = cells.is_time(row[0])
  words = cells.words_in(if has_time { row[1..] } else { row })
  has_words_enough = words.size >= names.size + if has_time { 1 } else { 0 }
  if not has_words_enough or repeats_the_names(row, names) { return false }

  // One of the words has to be a name. That's a sensor's in the last heading, or else any word that
  // doesn't look like samples. However a time is damaged, as 12x0 is, it's no name.
  has_damaged_time = not has_time and words.size > 1 and starts_with_digit(row[0])
  could_be_names = if has_damaged_time { words[1..] } else { words[..] }
  words.any(word => names.has(word)) or could_be_names.any(word => not looks_like_samples(word))
}

// As “met B A” does below “time,A,B”: it's as wide, has no time, and names a sensor of that
// heading.
pub fn moves_a_column(row: [Text], names: [Text]) -> Bool {
  row.size == names.size + 1
    and not repeats_the_names(row, names)
    and row.any(cell => names.has(cell))
    and not cells.is_time(row[0])
}

// As “tme,A,B” does below “time,A,B”, which changes no column.
fn repeats_the_names(row: [Text], names: [Text]) -> Bool { row[1..] == names }

// Whether a line of samples could leave this word, by being cut short or run into the next. It may
// be counts or a time, or part of one, or one line's last counts joined to the next line's time.
fn looks_like_samples(word: Str) -> Bool {
  // The next line may begin a file, with its byte order mark. NaN stands where counts would, so any
  // digit in its place lets it pass for them, even when it's joined to a time.
  plain = word.replace("\u{feff}", "").replace(cells.no_sample, "0")
  unsigned = plain.strip_prefix("-") else plain.strip_prefix("+") else plain
  if not starts_with_digit(unsigned) { return false }

  hex_size = if unsigned.starts_with("0x") { unsigned.bytes.skip(2, hex_digits) } else { 0 }
  after_hex = unsigned[hex_size..]

  // Only a time that has a date has letters, so 1T1 is a name.
  has_room_for_date = unsigned.bytes.count(byte => byte.is_digit()) >= least_digits_in_date
  is_numeric(after_hex) or (has_room_for_date and is_spelled_as_time(after_hex))
}

// Such as 7, 3.3, 1E5, 1-2 or 10:30.
fn is_numeric(text: Str) -> Bool {
  text.to_float() is not none or text.bytes.all(byte => time_marks.has(byte))
}

// It may end with a zone's name in brackets, which can have any letters.
fn is_spelled_as_time(text: Str) -> Bool {
  text.cut('[').0.bytes.all(byte => time_marks.has(byte) or time_letters.has(byte))
}

fn starts_with_digit(text: Str) -> Bool { not text.is_empty() and text[0].is_digit() }
