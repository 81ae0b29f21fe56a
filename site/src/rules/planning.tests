import ./orbits { Orbit }

const hour = 3_600_000

test "an orbit with a missed entry is left out, unless the engineer says otherwise" {
  entries: List<Instant> = [0, hour, 3 * hour, 4 * hour]
  var settings = Settings {}
  expect plan_for(entries, settings).left_out.keys() == [1]
  settings.choose(Orbit { start: hour, end: 3 * hour }, true)
  settings.choose(Orbit { start: 0, end: hour }, false)
  expect plan_for(entries, settings).left_out.keys() == [0]
}

test "a choice lapses when a new entry splits its orbit" {
  var settings = Settings {}
  settings.choose(Orbit { start: hour, end: 3 * hour }, false)
  expect plan_for([0, hour, 2 * hour, 3 * hour], settings).left_out.size == 0
}

test "a choice outlasts a later one that's near it, for the orbits that only it reaches" {
  minute = 60_000
  var settings = Settings {}
  settings.choose(Orbit { start: 0, end: hour }, false)
  settings.choose(Orbit { start: 0, end: hour + 9 * minute }, true)
  expect plan_for([0, hour], settings).left_out.size == 0
  expect plan_for([0, hour - minute], settings).left_out.keys() == [0]
}
