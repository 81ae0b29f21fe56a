const minute = 60_000

// There are four orbits of 100 minutes, and the times are in minutes too.
fn modes_of(given: [(Int, Str)], settling: SettlingMinutes = 0) -> Text {
  all = List.filled_by(4, at => Orbit { start: at * 100 * minute, end: (at + 1) * 100 * minute })
  log = ModeLog.of(given.map(((time, mode)) => Line { time: time * minute, mode }))
    else return "refused"
  log.assign(all, settling).map(mode => mode else "-").join(" ")
}

test "an orbit may begin and end on a change, but not have one inside it" {
  expect modes_of([(200, "HOT"), (100, "COLD")]) == "- COLD HOT HOT"
  expect modes_of([(199, "HOT"), (0, "COLD")]) == "COLD - HOT HOT"
  expect modes_of([(0, "COLD"), (150, "SAFE"), (151, "COLD")]) == "COLD - COLD COLD"
  expect modes_of([]) == "- - - -" and modes_of([(400, "HOT")]) == "- - - -"
}

test "settling begins again when a mode returns, but not when it's repeated" {
  expect modes_of([(0, "HOT"), (150, "HOT"), (199, "HOT")], settling: 100) == "- HOT HOT HOT"
  expect modes_of([(0, "HOT"), (150, "hot"), (199, "HOT")], settling: 101) == "- - - HOT"
  expect modes_of([(0, "HOT"), (150, "hot"), (199, "HOT")], settling: 102) == "- - - -"
}

test "one instant can't have two modes, even if one is a repeat" {
  expect modes_of([(0, "HOT"), (0, "HOT")]) == "HOT HOT HOT HOT"
  expect modes_of([(100, "HOT"), (0, "HOT"), (100, "COLD")]) == "refused"
}
