// A mission of five orbits whose payload comes on in the third, which was worked out by hand.
import test_tabs { BrowserTab, css, role }
import ../helpers { add_dump, go_to, open_empty }

with test_tabs

const counts = [100, 200, 120, 220, 200, 300, 280, 380, 320, 440]
const log = "15000,HOT 0,COLD"
const model = "A,0,5,COLD A,100,25,COLD A,0,32,HOT A,100,36,HOT"

table Field   | button: Str          | label: Str {
  dump        | "Dump 1"             | "Telemetry"
  calibration | "Calibration tables" | "Calibration points"
  entries     | "Shadow entries"     | "Shadow times"
  model       | "Thermal model"      | "Predicted temperatures"
  log         | "Mode log"           | "Mode changes"
}

fn open_field(tab: BrowserTab, field: Field) {
  go_to(tab, "Paste")
  tab.click(role(:button, field.button))
}

// A space stands for the end of a line.
fn write(tab: BrowserTab, field: Field, lines: Str) {
  open_field(tab, field)
  tab.type(field.label, lines.replace(" ", "\n"))
}

fn dump_of(all: [Int]) -> Text {
  List.filled_by(all.size, at => "{1500 + 3000 * at},A,{all[at]}").join(" ")
}

// A count of A is a tenth of a degree. The two slices' middles are at 25 and 75 minutes.
fn open_with_log(lines: Str) -> BrowserTab {
  tab = open_empty()
  add_dump(tab, dump_of(counts).replace(" ", "\n"))
  write(tab, :calibration, "A,0,0 A,1000,100")
  write(tab, :entries, "0 6000 12000 18000 24000 30000")
  write(tab, :model, model)
  write(tab, :log, lines)
  go_to(tab, "Fold")
  tab.type("Slices", "2")
  tab.press("enter")
  tab
}

fn set_settling(tab: BrowserTab, minutes: Str) {
  open_field(tab, :log)
  tab.type("Settling time", minutes)
  tab.press("tab")
}

fn orbit_modes(tab: BrowserTab) -> List<Text> {
  go_to(tab, "Fold")
  if tab.count(css(".orbits thead th")) == 5 { return [] }
  tab.texts(css(".orbits tbody tr > :nth-child(5)"))
}

// The first sentence of each. Fold and Export have to give the same ones.
fn warnings(tab: BrowserTab) -> List<Text> {
  go_to(tab, "Export")
  found = tab.texts(css(".caveat"))
  go_to(tab, "Fold")
  expect tab.texts(css(".caveat")) == found
  found.map(text => Text(text.cut('.').0))
}

test "each orbit's mode is named, and a folded orbit that's in none is warned of" {
  set_time_limit(120s)
  tab = open_with_log(log)
  expect orbit_modes(tab) == ["COLD", "COLD", "no mode", "HOT", "HOT"]
  expect warnings(tab) == ["1 folded orbit is in no mode"]
  tab.click("Fold orbit 3")
  tab.click("Fold orbit 4")
  expect warnings(tab) == [] and orbit_modes(tab)[3] == "HOT"
}

test "a mode settles from when it began, and not from when it was repeated" {
  set_time_limit(120s)
  tab = open_with_log("{log} 20000,HOT")
  expect orbit_modes(tab) == ["COLD", "COLD", "no mode", "HOT", "HOT"]
  set_settling(tab, "50")
  expect orbit_modes(tab) == ["no mode", "COLD", "no mode", "HOT", "HOT"]
  set_settling(tab, "51")
  expect orbit_modes(tab) == ["no mode", "COLD", "no mode", "no mode", "HOT"]
  expect warnings(tab) == ["3 folded orbits are in no mode"]
}

test "a settling time that's refused gets a message, and changes nothing" {
  set_time_limit(120s)
  tab = open_with_log(log)
  set_settling(tab, "51")
  set_settling(tab, "0.5")
  expect tab.has_text(css(".toast"), "whole minutes from 0 to 100,000")
  expect tab.value("Settling time") == "51" and orbit_modes(tab)[3] == "no mode"
}

test "a mode may return, and a minute in another spoils an orbit" {
  set_time_limit(120s)
  tab = open_with_log("0,COLD 6000,HOT 12000,COLD 19000,SAFE 19060,COLD")
  expect orbit_modes(tab) == ["COLD", "HOT", "COLD", "no mode", "COLD"]
}

test "a bad line or two modes at one instant is reported, and the whole log goes unused" {
  set_time_limit(120s)
  tab = open_with_log("{log} {each("15000,SAFE", "soon,HOT")}")
  expect orbit_modes(tab) == [] and warnings(tab) == []
  open_field(tab, :log)
  expect tab.texts(css(".problems li")) is [only] and only.starts_with("Line 3: ")
  expect tab.texts(css(".sources .tile small")).last() == "Not used, 1 problem"
  expect tab.texts(css("[role=tab] .danger")) == ["1 problem"]
}

test "the log and its settings are saved, cleared and restored" {
  set_time_limit(120s)
  tab = open_with_log("0,COLD")
  set_settling(tab, "51")
  tab.reload()
  open_field(tab, :log)
  tab.click("Clear everything")
  expect tab.value("Mode changes") == "" and tab.value("Settling time") == "0"
  tab.click("Undo")
  expect tab.value("Mode changes") == "0,COLD" and tab.value("Settling time") == "51"
}

fn choose(tab: BrowserTab, mode: Str) {
  go_to(tab, "Fold")
  tab.type(css(".mode-choice select"), mode)
}

// Each slice's number of samples, low, median and high.
fn readouts(tab: BrowserTab) -> List<Text> {
  List.filled_by(2, slice => {
    tab.type("Slice", "{slice + 1}")
    said = tab.texts(css(".readout p, .readout dd")).join(" ").replace(" °C", "")
    Text(said.cut_text("min, ").1 else said)
  })
}

test "the curves, the samples, the dial and the readout follow the chosen mode" {
  set_time_limit(120s)
  tab = open_with_log(log)
  overall = readouts(tab)
  expect overall == ["5 samples 10.0 20.0 32.0", "5 samples 20.0 30.0 44.0"]
  choose(tab, "HOT")
  expect tab.texts(css(".fold h2")) == ["A in HOT through one orbit"]
  expect readouts(tab) == ["2 samples 28.0 30.0 32.0", "2 samples 38.0 41.0 44.0"]
  expect tab.texts(css(".sensors small")) == ["28.0 °C to 44.0 °C"]
  expect tab.has_text(css(".heat-key"), "28.0 °C") and tab.count(css(".trace")) == 2
  expect tab.texts(css(".fold footer option")) == ["All orbits", "Orbit 4", "Orbit 5"]
  expect tab.texts(css(".orbits tbody tr > :nth-child(4)")) == ["2", "2", "2", "2", "2"]
  go_to(tab, "Convert")
  expect tab.texts(css(".sensors small")) == ["10.0 °C to 44.0 °C"]
  choose(tab, "All modes together")
  expect readouts(tab) == overall
}

test "Fold says when a mode has no curve, and shows all together once that mode has gone" {
  set_time_limit(120s)
  tab = open_with_log("{log} 29000,SAFE")
  choose(tab, "SAFE")
  expect tab.texts(css(".alert"))
    == ["A has no curve in SAFE, since none of its samples is in a folded orbit of that mode."]
  write(tab, :log, log)
  go_to(tab, "Fold")
  expect tab.value(css(".mode-choice select")) == "" and tab.count(css(".trace")) == 5
}

test "a mode is shaded by its own exits, or not at all" {
  set_time_limit(120s)
  tab = open_with_log("0,COLD 15000,HOT 24000,SAFE")
  write(tab, :entries, "0,600 6000,7200 12000,13800 18000,20400 24000 30000,33000")
  for (mode, width) in [("All modes together", 30), ("COLD", 10), ("HOT", 40)] {
    choose(tab, mode)
    expect tab.attribute(css(".area .shadow"), "style") == "left: 0%; width: {width}%;"
  }

  choose(tab, "SAFE")
  expect tab.count(css(".area .shadow, .dial .night")) == 0 and tab.count(css(".trace")) == 1
}

test "each curve is drawn and compared only with its own model" {
  set_time_limit(120s)
  tab = open_with_log(log)
  expect tab.count(css(".comparison, .key-model")) == 0
  choose(tab, "COLD")
  expect tab.texts(css(".comparison b")) == ["+1.000 °C", "1.000 °C", "+1.000 °C"]
  choose(tab, "HOT")
  expect tab.texts(css(".comparison")) == [
    "Median minus model averages +1.500 °C over 2 slices, with a root mean square of 4.743 °C, and reaches +6.000 °C at 75.00 min.",
  ]

  // The chart runs from 26.667 to 45.333 °C.
  expect tab.attribute(css(".area .model"), "d") == "M0 714L1000 500"
}
