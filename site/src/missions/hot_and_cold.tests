// A mission of five orbits whose payload comes on in the third, which was worked out by hand.
import test_tabs { BrowserTab, css, open_tab }
import ../helpers {
  add_dump, correlation, download, downloaded_rows, go_to, lines, open_empty, open_field, set,
  warnings, write,
}
import ./small

with test_tabs

const counts = [100, 200, 120, 220, 200, 300, 280, 380, 320, 440]
const log = "15000,HOT 0,COLD"
const model = "A,0,5,COLD A,100,25,COLD A,0,32,HOT A,100,36,HOT"

fn dump_of(all: [Int]) -> Text {
  List.filled_by(all.size, at => "{1500 + 3000 * at},A,{all[at]}").join(" ")
}

// A count of A is a tenth of a degree. The two slices' middles are at 25 and 75 minutes.
fn open_with_log(changes: Str) -> BrowserTab {
  tab = open_empty()
  add_dump(tab, lines(dump_of(counts)))
  write(tab, :calibration, small.calibration)
  write(tab, :entries, "0 6000 12000 18000 24000 30000")
  write(tab, :model, model)
  write(tab, :log, changes)
  set(tab, :slices, "2")
  tab
}

fn orbit_modes(tab: BrowserTab) -> List<Text> {
  go_to(tab, "Fold")
  if tab.count(css(".orbits thead th")) == 5 { return [] }
  tab.texts(css(".orbits tbody tr > :nth-child(5)"))
}

fn in_no_mode(how_many: Str) -> Text {
  "{how_many} in no mode. An orbit that has a change in it, or begins before a mode has settled, counts only in the overall curves."
}

const usual_rows: List<Text> = [
  ",A,5,0,0,,,,,5.000,no model",
  "COLD,A,2,0,2,1.000,1.000,1.000,25.00,5.000,pass",
  "HOT,A,2,0,2,1.500,4.743,6.000,75.00,5.000,fail",
]

test "each orbit's mode is named, and a folded orbit that's in none is warned of" {
  set_time_limit(120s)
  tab = open_with_log(log)
  expect orbit_modes(tab) == ["COLD", "COLD", "no mode", "HOT", "HOT"]
  expect warnings(tab) == [in_no_mode("1 folded orbit is")]
  tab.click("Fold orbit 3")
  tab.click("Fold orbit 4")
  expect warnings(tab) == [] and orbit_modes(tab)[3] == "HOT"
}

test "a mode settles from when it began, and not from when it was repeated" {
  set_time_limit(120s)
  tab = open_with_log("{log} 20000,HOT")
  expect orbit_modes(tab) == ["COLD", "COLD", "no mode", "HOT", "HOT"]
  expect correlation(tab) == usual_rows
  set(tab, :settling, "50")
  expect orbit_modes(tab) == ["no mode", "COLD", "no mode", "HOT", "HOT"]
  set(tab, :settling, "51")
  expect orbit_modes(tab) == ["no mode", "COLD", "no mode", "no mode", "HOT"]
  expect warnings(tab) == [in_no_mode("3 folded orbits are")]
  expect correlation(tab)[1..] == [
    "COLD,A,1,0,2,2.000,2.000,2.000,25.00,5.000,pass",
    "HOT,A,1,0,2,4.000,6.403,9.000,75.00,5.000,fail",
  ]
}

test "a settling time that's refused gets a message, and changes nothing" {
  set_time_limit(120s)
  tab = open_with_log(log)
  set(tab, :settling, "51")
  set(tab, :settling, "0.5")
  expect tab.has_text(css(".toast"), "whole minutes from 0 to 100,000")
  expect tab.value("Settling time") == "51" and orbit_modes(tab)[3] == "no mode"
}

test "a mode may return, and a minute in another spoils an orbit" {
  set_time_limit(120s)
  tab = open_with_log("0,COLD 6000,HOT 12000,COLD 19000,SAFE 19060,COLD")
  expect orbit_modes(tab) == ["COLD", "HOT", "COLD", "no mode", "COLD"]
  expect correlation(tab)[1..] == [
    "COLD,A,3,0,2,10.000,10.000,10.000,25.00,5.000,fail",
    "HOT,A,1,0,2,-17.000,17.464,-21.000,25.00,5.000,fail",
    "SAFE,A,0,0,0,,,,,5.000,no model",
  ]
  expect downloaded_rows(tab, :mode_curves)[4..]
    == ["SAFE,A,1,0.00,180.00,0.00,50.00,0,,,", "SAFE,A,2,180.00,360.00,50.00,100.00,0,,,"]
}

test "a bad line or two modes at one instant is reported, and the whole log goes unused" {
  set_time_limit(120s)
  tab = open_with_log("{log} {each("15000,SAFE", "soon,HOT")}")
  expect orbit_modes(tab) == []
  expect warnings(tab) == [
    helpers.unread_warning,
    "There's a model for the modes “COLD” and “HOT”, which no log in use has. A slip in a mode, or a decimal comma, can leave a hole in another model.",
  ]
  expect correlation(tab) == usual_rows[..1] and downloaded_rows(tab, :mode_curves) == []
  open_field(tab, :log)
  expect tab.texts(css(".problems li")) is [only] and only.starts_with("Line 3: ")
  expect tab.texts(css(".sources .tile small")).last() == "Not used, 1 problem"
  expect tab.texts(css("[role=tab] .danger")) == ["1 problem"]
}

test "the log and its settings are saved, cleared and restored" {
  set_time_limit(120s)
  tab = open_with_log("0,COLD")
  set(tab, :settling, "51")
  set(tab, :tolerance, "0.25")
  tab.reload()
  open_field(tab, :log)
  tab.click("Clear everything")
  expect tab.value("Mode changes") == "" and tab.value("Settling time") == "0"
  tab.click("Undo")
  expect tab.value("Mode changes") == "0,COLD" and tab.value("Settling time") == "51"
  go_to(tab, "Export")
  expect tab.value("Tolerance") == "0.25"
  tab.click("Load the example")
  expect tab.value("Tolerance") == "5"
}

fn choose(tab: BrowserTab, mode: Str) {
  go_to(tab, "Fold")
  tab.type(css(".mode-choice select"), mode)
}

// Each slice's number of samples, low, median and high.
fn readouts(tab: BrowserTab) -> List<Text> {
  List.filled_by(2, slice => {
    tab.type("Slice", "{slice + 1}")
    said = tab.texts(css(".readout p, .readout dd")).join(" ").replace(" °C", "")
    Text(said.cut_text("min, ").1 else said)
  })
}

test "the curves, the samples, the dial and the readout follow the chosen mode" {
  set_time_limit(120s)
  tab = open_with_log(log)
  overall = readouts(tab)
  expect overall == ["5 samples 10.0 20.0 32.0", "5 samples 20.0 30.0 44.0"]
  choose(tab, "HOT")
  expect tab.texts(css(".fold h2")) == ["A in HOT through one orbit"]
  expect readouts(tab) == ["2 samples 28.0 30.0 32.0", "2 samples 38.0 41.0 44.0"]
  expect tab.texts(css(".sensors small")) == ["28.0 °C to 44.0 °C"]
  expect tab.has_text(css(".heat-key"), "28.0 °C") and tab.count(css(".trace")) == 2
  expect tab.texts(css(".fold footer option")) == ["All orbits", "Orbit 4", "Orbit 5"]
  expect tab.texts(css(".orbits tbody tr > :nth-child(4)")) == ["2", "2", "2", "2", "2"]
  go_to(tab, "Convert")
  expect tab.texts(css(".sensors small")) == ["10.0 °C to 44.0 °C"]
  choose(tab, "All modes together")
  expect readouts(tab) == overall
}

test "Fold says when a mode has no curve, and shows all together once that mode has gone" {
  set_time_limit(120s)
  tab = open_with_log("{log} 29000,SAFE")
  choose(tab, "SAFE")
  expect tab.texts(css(".alert"))
    == ["A has no curve in SAFE, since none of its samples is in a folded orbit of that mode."]
  write(tab, :log, log)
  go_to(tab, "Fold")
  expect tab.value(css(".mode-choice select")) == "" and tab.count(css(".trace")) == 5
}

test "a mode is shaded by its own exits, or not at all" {
  set_time_limit(120s)
  tab = open_with_log("0,COLD 15000,HOT 24000,SAFE")
  write(tab, :entries, "0,600 6000,7200 12000,13800 18000,20400 24000 30000,33000")
  for (mode, width) in [("All modes together", 30), ("COLD", 10), ("HOT", 40)] {
    choose(tab, mode)
    expect tab.attribute(css(".area .shadow"), "style") == "left: 0%; width: {width}%;"
  }

  choose(tab, "SAFE")
  expect tab.count(css(".area .shadow, .dial .night")) == 0 and tab.count(css(".trace")) == 1
}

test "each curve is drawn and compared only with its own model" {
  set_time_limit(120s)
  tab = open_with_log(log)
  expect tab.count(css(".comparison, .key-model")) == 0
  choose(tab, "COLD")
  expect tab.texts(css(".comparison b")) == ["+1.000 °C", "1.000 °C", "+1.000 °C"]
  choose(tab, "HOT")
  expect tab.texts(css(".comparison")) == [
    "Median minus model averages +1.500 °C over 2 slices, with a root mean square of 4.743 °C, and reaches +6.000 °C at 75.00 min.",
  ]

  // The chart runs from 26.667 to 45.333 °C.
  expect tab.attribute(css(".area .model"), "d") == "M0 714L1000 500"
}

test "the correlation's table and file judge each mode, and a failure stands out" {
  set_time_limit(120s)
  tab = open_with_log(log)
  expect correlation(tab) == usual_rows
  expect tab.downloads()[0].text().lines()[0]
    == "mode,sensor,orbits,off_table,slices,mean_c,rms_c,worst_c,worst_min,tolerance_c,verdict"
  expect tab.texts(css(".correlation tbody tr > :first-child")) == ["overall", "COLD", "HOT"]
  expect tab.texts(css(".correlation tr:has(.danger) > *"))
    == ["HOT", "A", "fail", "2", "0", "2", "1.500", "4.743", "6.000", "75.00"]
  expect tab.texts(css(".totals .badge")) == ["no model: 1", "fail: 1", "pass: 1"]
}

test "a difference may equal the tolerance, and a short model gives only a partial verdict" {
  set_time_limit(120s)
  tab = open_with_log(log)
  set(tab, :tolerance, "5.999")
  expect correlation(tab)[2].ends_with(",5.999,fail")
  set(tab, :tolerance, "6")
  passing = correlation(tab)
  expect passing[2].ends_with(",6.000,pass")
  tab.reload()
  set(tab, :tolerance, "-1")
  expect tab.has_text(css(".toast"), "from 0 to 100 °C")
  expect tab.value("Tolerance") == "6" and correlation(tab) == passing
  write(tab, :model, "{model} A,0,15 A,50,35")
  expect correlation(tab)
    == [Text(",A,5,0,1,-5.000,5.000,-5.000,25.00,6.000,partial")] + passing[1..]
}

test "a mode's empty slice stays empty, and only its folded orbits' counts are off the table" {
  set_time_limit(120s)
  tab = open_with_log(log)
  write(tab, :dump, dump_of([100, 200, 120, 220, 200, 300, 280, 1001, 320, 1001]))
  go_to(tab, "Fold")
  expect readouts(tab)[1] == "3 samples 20.0 22.0 30.0"
  choose(tab, "HOT")
  expect readouts(tab)[1] == "0 samples – – –"
  expect correlation(tab)[1..]
    == [usual_rows[1], "HOT,A,2,2,1,-3.000,3.000,-3.000,25.00,5.000,partial"]
  go_to(tab, "Fold")
  tab.click("Fold orbit 5")
  expect correlation(tab) == [
    ",A,4,1,0,,,,,5.000,no model",
    usual_rows[1],
    "HOT,A,1,1,1,-5.000,5.000,-5.000,25.00,5.000,partial",
  ]
  go_to(tab, "Fold")
  tab.click("Fold orbit 4")
  expect correlation(tab)[1..] == [usual_rows[1], "HOT,A,0,0,0,,,,,5.000,no data"]
}

test "a sensor is stuck across a change of mode" {
  set_time_limit(120s)
  tab = open_with_log("0,COLD 12000,HOT")
  stuck = List.filled_by(8, at => "{11_400 + 150 * at},A,500").join(" ")
  write(tab, :dump, "1500,A,100 1500,A,100 {stuck}")
  expect tab.texts(css("[role=tab] small")).has("−8 stuck")
  choose(tab, "COLD")
  expect readouts(tab) == ["1 sample 10.0 10.0 10.0", "0 samples – – –"]
  expect correlation(tab)[1..]
    == ["COLD,A,2,0,1,0.000,0.000,0.000,25.00,5.000,partial", "HOT,A,3,0,0,,,,,5.000,no data"]
}

test "a model for a mode that isn't in the log goes unused, unless its table is refused" {
  set_time_limit(120s)
  tab = open_with_log("{log} soon,HOT")
  write(tab, :log, log)
  write(tab, :model, "{model} A,50,40,HTO")
  expect tab.texts(css(".problems li"))
    == ["Line 5: The table for the mode HTO needs at least two points. No model for A is used."]
  expect correlation(tab)
    == [usual_rows[0], "COLD,A,2,0,0,,,,,5.000,no model", "HOT,A,2,0,0,,,,,5.000,no model"]
  write(tab, :model, "{model} A,50,40,HTO A,60,40,HTO")
  expect tab.count(css(".problems")) == 0 and correlation(tab) == usual_rows
}

test "the example's correlation has only overall rows, and its array fails" {
  set_time_limit(120s)
  tab = open_tab("/")
  expect tab.texts(css(".made-up")) == ["This is a made-up example."]
  rows = correlation(tab)
  expect rows.map(row => row.split(',').list()[..3].join(","))
    == [",ARRAY,13", ",BATTERY,13", ",CAMERA,13", ",RADIO,13", ",STAR_TRACKER,13"]
  expect rows[0].ends_with(",fail")
  tab.click("Use my own data")
  expect tab.count(css(".made-up")) == 0
}

test "what was saved before there were modes opens with no log, and the usual settings" {
  set_time_limit(120s)
  tab = open_tab("/")
  dumps = `"dumps":[{"id":"1","name":"Dump 1","text":"1500,A,100","is_used":true}]`
  rest = `"calibration":"A,0,0\nA,1000,100","shadows":"0\n6000","model":"A,0,5\nA,100,5"`
  tab.store_file("sources/current", "\{{dumps},{rest}}".bytes)
  tab.store(
    :local,
    "settings",
    `{"slices":1,"stuck_samples":8,"stuck_minutes":15,"trusted":[],"choices":[],"period_minutes":95}`,
  )
  tab.reload()
  expect correlation(tab) == [",A,1,0,1,5.000,5.000,5.000,47.50,5.000,pass"]
  open_field(tab, :log)
  expect tab.value("Mode changes") == "" and tab.value("Settling time") == "0"
  expect tab.count(css(".alert")) == 0
}

test "every mode's curves have a file of their own, and a log changes neither older file" {
  set_time_limit(120s)
  tab = open_with_log(log)
  expect downloaded_rows(tab, :mode_curves) == [
    "COLD,A,1,0.00,180.00,0.00,50.00,2,10.000,11.000,12.000",
    "COLD,A,2,180.00,360.00,50.00,100.00,2,20.000,21.000,22.000",
    "HOT,A,1,0.00,180.00,0.00,50.00,2,28.000,30.000,32.000",
    "HOT,A,2,180.00,360.00,50.00,100.00,2,38.000,41.000,44.000",
  ]
  files: List<helpers.Export> = [:curves, :fates]
  older = files.map(file => download(tab, file))
  expect tab.downloads()[0].text().lines()[0] == "mode,{older[0].lines()[0]}"
  write(tab, :log, "")
  expect files.map(file => download(tab, file)) == older
}
