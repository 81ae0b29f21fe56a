// A mission of five orbits whose payload comes on in the third, which was worked out by hand.
import test_tabs { BrowserTab, css, role }
import ../helpers { add_dump, go_to, open_empty }

with test_tabs

const counts = [100, 200, 120, 220, 200, 300, 280, 380, 320, 440]
const log = "15000,HOT 0,COLD"

table Field   | button: Str          | label: Str {
  dump        | "Dump 1"             | "Telemetry"
  calibration | "Calibration tables" | "Calibration points"
  entries     | "Shadow entries"     | "Shadow times"
  model       | "Thermal model"      | "Predicted temperatures"
  log         | "Mode log"           | "Mode changes"
}

fn open_field(tab: BrowserTab, field: Field) {
  go_to(tab, "Paste")
  tab.click(role(:button, field.button))
}

// A space stands for the end of a line.
fn write(tab: BrowserTab, field: Field, lines: Str) {
  open_field(tab, field)
  tab.type(field.label, lines.replace(" ", "\n"))
}

fn dump_of(all: [Int]) -> Text {
  List.filled_by(all.size, at => "{1500 + 3000 * at},A,{all[at]}").join(" ")
}

// A count of A is a tenth of a degree. The two slices' middles are at 25 and 75 minutes.
fn open_with_log(lines: Str) -> BrowserTab {
  tab = open_empty()
  add_dump(tab, dump_of(counts).replace(" ", "\n"))
  write(tab, :calibration, "A,0,0 A,1000,100")
  write(tab, :entries, "0 6000 12000 18000 24000 30000")
  write(tab, :log, lines)
  go_to(tab, "Fold")
  tab.type("Slices", "2")
  tab.press("enter")
  tab
}

fn set_settling(tab: BrowserTab, minutes: Str) {
  open_field(tab, :log)
  tab.type("Settling time", minutes)
  tab.press("tab")
}

fn orbit_modes(tab: BrowserTab) -> List<Text> {
  go_to(tab, "Fold")
  if tab.count(css(".orbits thead th")) == 5 { return [] }
  tab.texts(css(".orbits tbody tr > :nth-child(5)"))
}

// The first sentence of each. Fold and Export have to give the same ones.
fn warnings(tab: BrowserTab) -> List<Text> {
  go_to(tab, "Export")
  found = tab.texts(css(".caveat"))
  go_to(tab, "Fold")
  expect tab.texts(css(".caveat")) == found
  found.map(text => Text(text.cut('.').0))
}

test "each orbit's mode is named, and a folded orbit that's in none is warned of" {
  tab = open_with_log(log)
  expect orbit_modes(tab) == ["COLD", "COLD", "no mode", "HOT", "HOT"]
  expect warnings(tab) == ["1 folded orbit is in no mode"]
  tab.click("Fold orbit 3")
  tab.click("Fold orbit 4")
  expect warnings(tab) == [] and orbit_modes(tab)[3] == "HOT"
}

test "a mode settles from when it began, and not from when it was repeated" {
  tab = open_with_log("{log} 20000,HOT")
  expect orbit_modes(tab) == ["COLD", "COLD", "no mode", "HOT", "HOT"]
  set_settling(tab, "50")
  expect orbit_modes(tab) == ["no mode", "COLD", "no mode", "HOT", "HOT"]
  set_settling(tab, "51")
  expect orbit_modes(tab) == ["no mode", "COLD", "no mode", "no mode", "HOT"]
  expect warnings(tab) == ["3 folded orbits are in no mode"]
}

test "a settling time that's refused gets a message, and changes nothing" {
  tab = open_with_log(log)
  set_settling(tab, "51")
  set_settling(tab, "0.5")
  expect tab.has_text(css(".toast"), "whole minutes from 0 to 100,000")
  expect tab.value("Settling time") == "51" and orbit_modes(tab)[3] == "no mode"
}

test "a mode may return, and a minute in another spoils an orbit" {
  tab = open_with_log("0,COLD 6000,HOT 12000,COLD 19000,SAFE 19060,COLD")
  expect orbit_modes(tab) == ["COLD", "HOT", "COLD", "no mode", "COLD"]
}

test "a bad line or two modes at one instant is reported, and the whole log goes unused" {
  tab = open_with_log("{log} {each("15000,SAFE", "soon,HOT")}")
  expect orbit_modes(tab) == [] and warnings(tab) == []
  open_field(tab, :log)
  expect tab.texts(css(".problems li")) is [only] and only.starts_with("Line 3: ")
  expect tab.texts(css(".sources .tile small")).last() == "Not used, 1 problem"
  expect tab.texts(css("[role=tab] .danger")) == ["1 problem"]
}

test "the log and its settings are saved, cleared and restored" {
  tab = open_with_log("0,COLD")
  set_settling(tab, "51")
  tab.reload()
  open_field(tab, :log)
  tab.click("Clear everything")
  expect tab.value("Mode changes") == "" and tab.value("Settling time") == "0"
  tab.click("Undo")
  expect tab.value("Mode changes") == "0,COLD" and tab.value("Settling time") == "51"
}
