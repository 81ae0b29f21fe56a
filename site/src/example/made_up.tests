// The example mustn't get into someone's own data, or pass for it.
import test_tabs { BrowserTab, becomes_true, css, open_tab, role }
import ../helpers { add_dump, go_to }

with test_tabs

const all_made_up = "This is a made-up example."
const tiles = ".sources .tile small"

fn open_example() -> BrowserTab {
  tab = open_tab("/")
  go_to(tab, "Paste")
  tab
}

// The top of the page and Export have to say the same.
fn label(tab: BrowserTab) -> Text {
  top = tab.texts(css(".masthead .made-up"))
  go_to(tab, "Export")
  expect tab.texts(css("main .made-up")) == top
  go_to(tab, "Paste")
  top.join("")
}

fn says_removed(tab: BrowserTab) -> Bool {
  tab.texts(css(".toast")).any(text => text.starts_with("The made-up example was removed."))
}

test "a dump that's added to the example replaces all of it, and the settings stay" {
  set_time_limit(120s)
  tab = open_example()
  tab.click(role(:button, "Shadow entries"))
  tab.type("Orbit period", "95")
  add_dump(tab, "2027-01-05T10:30:01Z,BATTERY,1620")
  expect tab.texts(css(tiles)) == ["1 sample", "0 tables", "0 orbits", "Optional"]
  expect tab.value("Dump name") == "Dump 1"
  expect says_removed(tab) and label(tab) == ""
  tab.click(role(:button, "Shadow entries"))
  expect tab.value("Orbit period") == "95"
}

test "the example is still made up with a dump switched off, and that dump goes too" {
  set_time_limit(120s)
  tab = open_example()
  tab.click("Use this dump")
  expect tab.is_visible(all_made_up) and label(tab) == all_made_up
  add_dump(tab, "2027-01-05T10:30:01Z,BATTERY,1620")
  expect tab.texts(css(tiles)) == ["1 sample", "0 tables", "0 orbits", "Optional"]
  expect says_removed(tab) and label(tab) == ""
}

test "the page names what's still made up beside my table, and dropped files remove just that" {
  set_time_limit(120s)
  tab = open_example()
  tab.click(role(:button, "Calibration tables"))
  tab.type("Calibration points", "BATTERY,0,0\nBATTERY,4000,100")
  rest = "Still made up: the dumps, the shadow entries and the thermal model."
  expect label(tab) == rest
  tab.reload()
  expect label(tab) == rest

  tab.add_file("one.csv", "text/csv", "0,BATTERY,1".bytes)
  tab.add_file("two.csv", "text/csv", "1,BATTERY,2\n2,BATTERY,3".bytes)
  tab.drop_files(css(".drop-zone"), ["one.csv", "two.csv"])
  expect becomes_true(5s, () => says_removed(tab))
  expect tab.texts(css(tiles)) == ["1 sample", "2 samples", "1 table", "0 orbits", "Optional"]
  expect label(tab) == ""
}
