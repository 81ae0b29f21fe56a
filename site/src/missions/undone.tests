// Undo and redo in a field, after the page itself has replaced its text.
import test_tabs { BrowserTab, css }
import ./small

with test_tabs

const old_table = "A,0,0\nA,1000,100"
const new_table = "A,100,20\nA,900,100\n"

fn paste_over(tab: BrowserTab, label: Str, text: Str) {
  tab.press_in(label, "ctrl+a")
  tab.paste(label, text)
  expect tab.value(label) == text
}

fn open_with_new_table() -> BrowserTab {
  tab = small.open(dump: "600,A,50")
  small.open_field(tab, :calibration)
  paste_over(tab, "Calibration points", new_table)
  tab
}

test "Ctrl+Z takes back a paste" {
  set_time_limit(120s)
  tab = open_with_new_table()
  tab.press("ctrl+z")
  expect tab.value("Calibration points") == old_table
  expect small.fates(tab) == ["A kept 5.000"]
}

test "after Clear everything and Undo, it doesn't join the old table to the new" {
  set_time_limit(120s)
  tab = open_with_new_table()
  tab.click("Clear everything")
  tab.click("Undo")
  tab.press("ctrl+z")
  tab.press_in("Calibration points", "ctrl+z")
  expect tab.value("Calibration points") == new_table
  expect small.fates(tab) == ["A outside the calibration table"]
}

test "after Load the example, it leaves the tables made up" {
  set_time_limit(120s)
  tab = open_with_new_table()
  tab.click("Load the example")
  made_up = tab.value("Calibration points")
  tab.press("ctrl+z")
  tab.press_in("Calibration points", "ctrl+z")
  expect tab.value("Calibration points") == made_up
  expect tab.texts(css(".masthead .made-up")) == ["This is a made-up example."]
}
