import test_tabs { css }
import ../helpers { go_to, open_mission }

with test_tabs

test "the table is drawn to its ends, and the count beyond it is listed" {
  tab = open_mission()
  go_to(tab, "Convert")
  expect tab.texts(css("tbody tr > *")) == ["1970-01-01 00:13:20", "501", "1"]

  // The chart runs from -42 to 542 counts, and from -14.167 to 44.167 °C.
  expect tab.attribute(css(".area .median"), "d") == "M72 929L928 71"
  expect tab.attribute(css(".area .flagged"), "d") == "M930 975h0"
  tab.click("B")
  expect tab.has_text(css(".alert"), "B has no usable calibration table")
}

test "a table that turns back on itself gets a warning" {
  tab = open_mission()
  tab.click("Calibration tables")
  tab.type("Calibration points", "A,0,0\nA,1,9\nA,2,5")
  go_to(tab, "Convert")
  expect tab.has_text(css(".alert"), "both rises and falls")
}
