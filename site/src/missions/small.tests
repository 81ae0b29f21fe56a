// A mission of two orbits in five slices, which page tests start from and change one source of.
import csv
import json
import test_tabs { BrowserTab, css, open_tab, role }
import ../helpers { go_to }
import ../rules/analysis { Settings }
import ../sources { Dump, Sources }
import ./exported

const counts = [100, 300, 200, 500, 400, 120, 340, 220, 560, 420]

// A count of A is a tenth of a degree.
pub const calibration = "A,0,0 A,1000,100"
pub const passing = ",A,2,0,5,-0.400,14.724,-21.000,10.00,21.000,pass"

pub table Field | button: Str          | label: Str {
  dump          | "Dump 1"             | "Telemetry"
  calibration   | "Calibration tables" | "Calibration points"
  entries       | "Shadow entries"     | "Shadow times"
  model         | "Thermal model"      | "Predicted temperatures"
  log           | "Mode log"           | "Mode changes"
}

// Here and below, a space stands for the end of a line.
pub fn lines(spaced: Str) -> Text { spaced.replace(" ", "\n") }

fn usual_dump() -> Text {
  List.filled_by(counts.size, at => "{600 + 1200 * at},A,{counts[at]}").join(" ")
}

// The mission is saved and then loaded, which is far quicker than pasting it.
pub fn open(
  dump: Str = usual_dump(),
  tables: Str = calibration,
  entries: Str = "0 6000 12000",
  model: Str = "A,0,32 A,100,32",
  settings: Settings = Settings { slices: 5, tolerance: 21 },
) -> BrowserTab {
  sources = Sources {
    dumps: [Dump { id: "1", name: "Dump 1", text: lines(dump) }],
    calibration: lines(tables),
    shadows: lines(entries),
    model: lines(model),
  }

  tab = open_tab("/")
  tab.store_file("sources/current", json.encode(sources).bytes)
  tab.store(:local, "settings", json.encode(settings))
  tab.reload()
  tab
}

pub fn open_field(tab: BrowserTab, field: Field) {
  go_to(tab, "Paste")
  tab.click(role(:button, field.button))
}

pub fn write(tab: BrowserTab, field: Field, text: Str) {
  open_field(tab, field)
  tab.type(field.label, lines(text))
}

fn download(tab: BrowserTab, button: Str) -> Text {
  go_to(tab, "Export")
  tab.click(button)
  tab.downloads().last()?.text() else panic("nothing was downloaded")
}

pub fn correlation(tab: BrowserTab) -> List<Text> {
  exported.curves_in(download(tab, "Download correlation"))
}

// Each sample's sensor, fate and temperature.
pub fn fates(tab: BrowserTab) -> List<Text> {
  rows = csv.rows(download(tab, "Download every sample's fate"), ',')[1..]
  rows.map(row => Text("{row[0]} {row[3]} {row[6]}".trim()))
}

pub fn problems(tab: BrowserTab, field: Field) -> List<Text> {
  open_field(tab, field)
  tab.texts(css(".problems li"))
}

// Fold and Export have to give the same ones.
pub fn warnings(tab: BrowserTab) -> List<Text> {
  go_to(tab, "Export")
  found = tab.texts(css(".caveat"))
  go_to(tab, "Fold")
  expect tab.texts(css(".caveat")) == found
  found
}
