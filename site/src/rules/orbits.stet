// Cuts time into orbits at the shadow entries, and each orbit into slices.
import ./spacing
import ./units { Instant }

pub type SliceCount = Int where 1 <= it <= 720, "Enter a whole number from 1 to 720."

pub type Minutes = Decimal(3)
pub type PeriodMinutes = Minutes where 20 <= it <= 100_000

// An orbit has its own shadow entry, and ends just before the next.
pub data Orbit { start: Instant, end: Instant } where start < end

pub fn Orbit.length(self) -> Int { @end - @start }

// Slices are equal shares of this orbit's own length, so orbits that differ a little still line up.
pub spec fn Orbit.has(self, time: Int, slice: Int, count: Int) -> Bool {
  slice * (@end - @start) <= (time - @start) * count < (slice + 1) * (@end - @start)
}

pub fn Orbit.slice_at(self, time: Instant, count: SliceCount) -> Size {
  require @start <= time < @end
  claim result < count
  claim every slice in 0..count { @has(time, slice, count) == (slice == result) }

  (time - @start) * count / @length()
}

pub type Orbits { pub readonly all: List<Orbit> }
  // No satellite goes round in under 20 minutes, so a shorter orbit could only be a false one.
  claim every orbit in @all { orbit.end - orbit.start >= 20 * 60_000 }
  // There's no gap between orbits, and no overlap.
  claim every at in 1..@all.size { @all[at - 1].end == @all[at].start }
  claim every later in 0..@all.size {
    every earlier in 0..later { @all[earlier].end <= @all[later].start }
  }

// The entries may come in any order. Those that `spacing.sift` passes over take no part.
pub fn Orbits.between(entries: [Instant]) -> Orbits {
  spec used = spacing.sift(entries).used
  claim every orbit in result.all { entries.has(orbit.start) and entries.has(orbit.end) }

  // There's an orbit from each entry that's used to the next, and no other.
  claim result.all.size == max(used.size - 1, 0)
  claim every at, orbit in result.all { orbit.start == used[at] and orbit.end == used[at + 1] }

  // No orbit runs on past an entry that could have ended it.
  claim every orbit in result.all {
    every entry in entries { entry < orbit.start + 20 * 60_000 or orbit.end <= entry }
  }

  times = spacing.sift(entries).used
  count = max(times.size - 1, 0)
  Orbits { all: List.filled_by(count, at => Orbit { start: times[at], end: times[at + 1] }) }
}

// Returns the position of the one orbit that has this instant, if any does.
pub fn Orbits.find(self, time: Instant) -> Size? {
  claim if result is some(found) { found < @all.size }
  claim every at, orbit in @all { (orbit.start <= time < orbit.end) == (result == at) }

  at = @all.partition_point(orbit => orbit.end <= time)
  if at < @all.size and @all[at].start <= time { at } else { none }
}

// Of two in the middle it's the shorter, since a missed entry only lengthens.
pub fn Orbits.median_length(self) -> Int? {
  claim (result is none) == @all.is_empty()
  claim if result is some(median) {
    is_lower_median(median, @all.map(orbit => orbit.end - orbit.start))
  }

  if @all.is_empty() { return none }
  lower_median(@all.map(orbit => orbit.length()))
}

fn lower_median(lengths: [Int]) -> Int {
  require lengths.size > 0
  claim is_lower_median(result, lengths)

  sorted = lengths.sorted()
  sorted[(sorted.size - 1) / 2]
}

spec fn is_lower_median(median: Int, lengths: [Int]) -> Bool {
  lengths.has(median)
    and 2 * lengths.count(length => length < median) < lengths.size
    and 2 * lengths.count(length => length > median) <= lengths.size
}

// An orbit that's more than a tenth off the period comes from a missed or a false entry, and would
// smear the curve if it were folded.
pub fn Orbit.is_regular(self, period: Int) -> Bool {
  claim result == (9 * period <= 10 * (@end - @start) <= 11 * period)

  (@length() - period).abs() * 10 <= period
}
