// Undo and redo in a field, after the page itself has replaced its text.
import random { Rng }
import test_tabs { BrowserTab, becomes_true, css, open_tab }
import ../helpers { Field, Setting, fates, go_to, open_field, open_setting }
import ../rules/settings { Settings }
import ./drawn { one_of }
import ./small

with test_tabs

const old_table = "A,0,0\nA,1000,100"
const new_table = "A,100,20\nA,900,100\n"

fn paste_over(tab: BrowserTab, label: Str, text: Str) {
  tab.press_in(label, "ctrl+a")
  tab.paste(label, text)
  expect tab.value(label) == text
}

fn open_with_new_table() -> BrowserTab {
  tab = small.open(dump: "600,A,50")
  open_field(tab, :calibration)
  paste_over(tab, "Calibration points", new_table)
  tab
}

test "Ctrl+Z takes back a paste" {
  set_time_limit(120s)
  tab = open_with_new_table()
  tab.press("ctrl+z")
  expect tab.value("Calibration points") == old_table
  expect fates(tab) == ["A kept 5.000"]
}

test "Ctrl+Y gives the paste back, and the steps end when another source is opened" {
  set_time_limit(120s)
  (label, steeper) = (Field.calibration.label, "A,0,0\nA,1000,200")
  tab = small.open()
  open_field(tab, :calibration)
  paste_over(tab, label, steeper)
  tab.press("ctrl+z")
  expect tab.value(label) == old_table
  tab.press("ctrl+y")
  expect tab.value(label) == steeper

  open_field(tab, :entries)
  open_field(tab, :calibration)
  tab.press_in(label, "ctrl+z")
  expect tab.value(label) == steeper
  expect helpers.correlation(tab) == [",A,2,0,5,31.200,42.895,74.000,70.00,21.000,fail"]
}

test "it takes back a run of typing as one step, and leaves the caret there" {
  set_time_limit(120s)
  tab = open_with_new_table()
  for key in ["ctrl+home", "B", "enter", "C", "ctrl+z", "7"] { tab.press(key) }
  expect tab.value("Calibration points") == "7{new_table}"
}

test "after Clear everything and Undo, it doesn't join the old table to the new" {
  set_time_limit(120s)
  tab = open_with_new_table()
  tab.click("Clear everything")
  tab.click("Undo")
  tab.press("ctrl+z")
  tab.press_in("Calibration points", "ctrl+z")
  expect tab.value("Calibration points") == new_table
  expect fates(tab) == ["A outside the calibration table"]
}

test "after Load the example, it leaves the tables made up" {
  set_time_limit(120s)
  tab = open_with_new_table()
  tab.click("Load the example")
  made_up = tab.value("Calibration points")
  tab.press("ctrl+z")
  tab.press_in("Calibration points", "ctrl+z")
  expect tab.value("Calibration points") == made_up
  expect tab.texts(css(".masthead .made-up")) == ["This is a made-up example."]
}

test "redo gives back all of a paste that replaced a final line break" {
  set_time_limit(120s)
  tab = open_with_new_table()
  paste_over(tab, "Calibration points", old_table)
  tab.press("ctrl+z")
  expect tab.value("Calibration points") == new_table
  tab.press("ctrl+shift+z")
  expect tab.value("Calibration points") == old_table and tab.is_focused("Calibration points")
  expect fates(tab) == ["A kept 5.000"]
}

test "undo takes back, one by one, edits that each replaced a final line break" {
  set_time_limit(120s)
  label = "Calibration points"
  tab = small.open(tables: new_table)
  open_field(tab, :calibration)
  for (size, text) in [(6, "7\n"), (11, "55")] {
    tab.press_in(label, "ctrl+end")
    for _ in 0..size { tab.press("shift+left") }
    tab.paste(label, text)
  }

  expect tab.value(label) == "A,1055"
  for earlier in ["A,100,20\nA,907\n", new_table] {
    tab.press("ctrl+z")
    expect tab.value(label) == earlier
  }
}

// Takes back a few drawn edits, and does them again. Every text on the way has to be one that the
// field has held since the page replaced it, and the first and last have to be reached.
fn check_own_edits(tab: BrowserTab, edit rng: Rng, label: Str) {
  var held = [tab.value(label)] + List<Text>()
  tab.focus(label)
  for _ in 0..2 {
    tab.press(one_of(edit rng, ["ctrl+a", "ctrl+end", "ctrl+home"]))
    if rng.chance(0.5) { tab.paste(label, "{rng.between(10, 99)}") } else { tab.press("7") }
    held.push(tab.value(label))
  }

  for (keys, end) in [("ctrl+z", held[0]), ("ctrl+shift+z", held[2])] {
    for _ in 0..4 {
      tab.press(keys)
      expect held.has(tab.value(label))
    }

    expect tab.value(label) == end
  }
}

test "in every source, undo and redo give just my own edits since the page replaced its text" {
  set_time_limit(5m)
  field = each(Field.dump, Field.calibration, Field.entries, Field.model, Field.log)
  var rng = random.new(Int(field))

  // The example's dump has to be edited, since any other goes with its field.
  (tab, other) = (open_tab("/"), open_tab("/"))
  for one in [tab, other] {
    if field is :dump { go_to(one, "Paste") } else { open_field(one, field) }
  }

  paste_over(tab, field.label, "1,2,3\n4,5,6\n")
  for button in ["Load the example", "Undo"] {
    tab.click(button)
    check_own_edits(tab, edit rng, field.label)
  }

  other.type(field.label, "8,9")
  expect becomes_true(5s, () => tab.value(field.label) == "8,9")
  check_own_edits(tab, edit rng, field.label)
}

// What each key leaves in the field, as all of its edits are undone and done again.
fn undone_and_redone(tab: BrowserTab, label: Str) -> List<Text> {
  tab.focus(label)
  keys = ["ctrl+z", "ctrl+z", "ctrl+shift+z", "ctrl+shift+z"]
  Set.of(keys.map(key => {
    tab.press(key)
    tab.value(label)
  })).keys()
}

// Deleting the old text a key at a time makes the browser keep it as a step of its own.
fn retype(tab: BrowserTab, label: Str, digit: Str) {
  tab.press_in(label, "end")
  for _ in 0..tab.value(label).size { tab.press("backspace") }
  tab.press(digit)
  tab.press("enter")
}

test "nor do they join two settings, or two dumps' names" {
  set_time_limit(5m)
  tab = small.open(settings: Settings { slices: 5, tolerance: 21, period_minutes: 100 })
  label = match Setting.all.get(each(0..=Setting.all.size)) {
    some(setting) => {
      open_setting(tab, setting)
      setting.label
    }
    none => {
      open_field(tab, :dump)
      "Dump name"
    }
  }

  before = tab.value(label)
  retype(tab, label, "7")
  typed = tab.value(label)
  expect tab.is_focused(label)

  // An orbit period of 7 is refused, so the page puts the old one back.
  expect undone_and_redone(tab, label).has(before)
  expect tab.value(label) == typed
  tab.click("Load the example")
  expect undone_and_redone(tab, label).size == 1
}

test "a setting that's refused or tidied doesn't hold the focus against Tab" {
  set_time_limit(120s)
  tab = small.open()
  go_to(tab, "Export")
  for (typed, shown) in [("x", "21"), ("7.50", "7.5")] {
    tab.type("Tolerance", typed)
    tab.press("tab")
    expect tab.value("Tolerance") == shown and tab.is_focused("Download correlation")
  }
}
