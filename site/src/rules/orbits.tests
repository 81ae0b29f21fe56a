const hour = 3_600_000

test "entries are sorted, and a repeated one counts once" {
  orbits = Orbits.between([2 * hour, 0, hour, hour])
  expect orbits.all == [Orbit { start: 0, end: hour }, Orbit { start: hour, end: 2 * hour }]
}

test "it takes two entries to make an orbit" {
  expect Orbits.between([]).median_length() is none
  expect Orbits.between([5, 5]).find(5) is none
}

test "a sample at an entry is in the orbit that begins there" {
  orbits = Orbits.between([0, hour, 2 * hour])
  expect [-1, 0, hour - 1, hour, 2 * hour - 1, 2 * hour].map(time => orbits.find(time))
    == [none, some(0), some(0), some(1), some(1), none]
}

test "a sample on the edge of two slices is in the later one" {
  orbit = Orbit { start: 100, end: 200 }
  expect [100, 124, 125, 199].map(time => orbit.slice_at(time, 4)) == [0, 0, 1, 3]
}

test "a missed entry doesn't set the period, even among just two orbits" {
  expect Orbits.between([0, 2 * hour, 3 * hour]).median_length() == hour
}

test "an orbit is regular up to a tenth off the period" {
  expect [89, 90, 110, 111].map(end => Orbit { start: 0, end }.is_regular(100))
    == [false, true, true, false]
}
