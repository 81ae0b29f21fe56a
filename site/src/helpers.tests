// The steps that page tests share, and a mission that has a sample for most fates.
import csv
import test_tabs { BrowserTab, css, open_tab, role }

pub fn go_to(tab: BrowserTab, stage: Str) { tab.click(css("[role=tab] strong", text: stage)) }

pub fn open_empty() -> BrowserTab {
  tab = open_tab("/")
  tab.click("Use my own data")
  tab
}

pub fn add_dump(tab: BrowserTab, text: Str) {
  tab.click("Add a dump")
  tab.paste("Telemetry", text)
}

// The field of each source.
pub table Field | button: Str          | label: Str {
  dump          | "Dump 1"             | "Telemetry"
  calibration   | "Calibration tables" | "Calibration points"
  entries       | "Shadow entries"     | "Shadow times"
  model         | "Thermal model"      | "Predicted temperatures"
  log           | "Mode log"           | "Mode changes"
}

pub fn open_field(tab: BrowserTab, field: Field) {
  go_to(tab, "Paste")
  tab.click(role(:button, field.button))
}

// A space stands for the end of a line, so that a short source fits on one line of a test.
pub fn lines(spaced: Str) -> Text { spaced.replace(" ", "\n") }

// Replaces a source's text, which is given as for `lines`.
pub fn write(tab: BrowserTab, field: Field, spaced: Str) {
  open_field(tab, field)
  tab.type(field.label, lines(spaced))
}

pub fn problems(tab: BrowserTab, field: Field) -> List<Text> {
  open_field(tab, field)
  tab.texts(css(".problems li"))
}

pub table Setting | label: Str {
  period          | "Orbit period"
  settling        | "Settling time"
  stuck_samples   | "Least samples"
  stuck_minutes   | "Least minutes"
  slices          | "Slices"
  smoothing       | "Smoothing"
  tolerance       | "Tolerance"
}

pub fn open_setting(tab: BrowserTab, setting: Setting) {
  match setting {
    :period => open_field(tab, :entries)
    :settling => open_field(tab, :log)
    :stuck_samples | :stuck_minutes => go_to(tab, "Mask stuck")
    :slices | :smoothing => go_to(tab, "Fold")
    :tolerance => go_to(tab, "Export")
  }
}

pub fn set(tab: BrowserTab, setting: Setting, typed: Str) {
  open_setting(tab, setting)
  tab.type(setting.label, typed)
  tab.press("tab")
}

pub const unread_warning =
  "Some of what was pasted couldn't be read. The problems are listed under Paste."

// All of Export's warnings. Fold has to give the same ones, but for `unread_warning`.
pub fn warnings(tab: BrowserTab) -> List<Text> {
  go_to(tab, "Export")
  found = tab.texts(css("p.warning"))
  shared = found.filter(warning => warning != unread_warning)
  expect tab.texts(css(".caveat")) == shared
  go_to(tab, "Fold")
  expect tab.texts(css(".caveat")) == shared
  found
}

pub table Export | button: Str {
  correlation    | "Download correlation"
  curves         | "Download curves"
  mode_curves    | "Download every mode's curves"
  fates          | "Download every sample's fate"
}

pub fn download(tab: BrowserTab, export: Export) -> Text {
  go_to(tab, "Export")
  tab.click(export.button)
  tab.downloads().last()?.text() else panic("nothing was downloaded")
}

pub data CsvFile { heading: Text, rows: List<Text> }

// The writer puts some rows' cells in quotes, and this takes the quotes off again.
pub fn read_csv(file: Str) -> CsvFile {
  all = csv.rows(file, ',').map(row => row.join(","))
  CsvFile { heading: all[0], rows: all[1..] }
}

pub fn downloaded_rows(tab: BrowserTab, export: Export) -> List<Text> {
  read_csv(download(tab, export)).rows
}

pub fn correlation(tab: BrowserTab) -> List<Text> { downloaded_rows(tab, :correlation) }

// Each sample's sensor, fate and temperature.
pub fn fates(tab: BrowserTab) -> List<Text> {
  rows = csv.rows(download(tab, :fates), ',')[1..]
  rows.map(row => Text("{row[0]} {row[3]} {row[6]}".trim()))
}

// The rest is the mission, which is small enough to work out by hand.

// A is at (counts - 100) / 10 °C, from 0 to 500 counts. B has no table.
pub const calibration = "A,0,-10\nA,500,40"

// Orbits 1 and 2 last 40 minutes. An entry was missed, so orbit 3 lasts 80.
pub const entries = "0,600\n2400\n4800\n9600"

// A is repeated at 60 seconds, conflicts at 700, and is off its table at 800. It's in orbit 3 at
// 5000, and in no orbit at 9600. In four slices, that leaves 10, 12 and 30 °C, then -5 °C, then
// nothing, and then 20 and 25 °C.
pub const first_dump = "2400,A,400\n0,A,200\n60,A,220\n700,A,60\n800,A,501\n600,A,50\n0,B,7"
pub const second_dump = "time,A\n60,220\n700,61\n2399,300\n4500,350\n5000,111\n9600,112"

pub fn open_mission() -> BrowserTab {
  tab = open_empty()
  add_dump(tab, first_dump)
  add_dump(tab, second_dump)
  tab.click(role(:button, "Calibration tables"))
  tab.paste("Calibration points", calibration)
  tab.click("Shadow entries")
  tab.paste("Shadow times", entries)
  tab
}

// The mission's fold, in four slices.
pub fn open_folded() -> BrowserTab {
  tab = open_mission()
  go_to(tab, "Fold")
  tab.type("Slices", "4")
  tab.press("enter")
  tab
}
