import test_tabs { css }
import ../helpers { add_dump, open_mission }

with test_tabs

test "each stage says how many samples it dropped, and how many are left" {
  tab = open_mission()
  add_dump(tab, "garbage\n" + List.filled_by(8, at => "{1000 + at * 150},A,490").join("\n"))
  expect tab.texts(css("[role=tab] b")) == ["21", "18", "16", "8", "6", "6"]
  expect tab.texts(css("[role=tab] small")) == [
    "from 3 dumps",
    "1 problem",
    "−2 repeats",
    "−1 in conflict",
    "−1 with no table",
    "−1 off the table",
    "−8 stuck",
    "−1 in no orbit",
    "−1 in orbits left out",
    "in 1 curve",
  ]
}
