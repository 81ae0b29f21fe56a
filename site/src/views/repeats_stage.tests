import test_tabs { css }
import ../helpers { go_to, open_mission }

with test_tabs

test "a conflict is flagged with both copies, and marked at its time" {
  tab = open_mission()
  go_to(tab, "Remove repeats")
  expect tab.texts(css("tbody tr > *"))
    == ["1970-01-01 00:11:40", "A", "Dump 1 line 4: 60 | Dump 2 line 3: 61"]
  expect tab.attribute(css(".lanes .flagged"), "d") == "M73 500h0"
  expect tab.attribute(css("[aria-label='Times of Dump 2'] path"), "d")
    == "M6 500h0M73 500h0M250 500h0M469 500h0M521 500h0M1000 500h0"
}

test "switching a dump off settles its conflicts" {
  tab = open_mission()
  tab.click("Dump 1")
  tab.click("Use this dump")
  go_to(tab, "Remove repeats")
  expect tab.is_visible("All the copies agree.")
  expect tab.texts(css(".lane-title")) == ["Dump 2", "Conflicts"]
}
