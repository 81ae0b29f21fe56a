// Smoothing the small mission, whose median zigzags. The answers were worked out by hand.
import test_tabs { BrowserTab, css, open_tab }
import ../helpers {
  CsvFile, add_dump, correlation, download, downloaded_rows, go_to, read_csv, set, write,
}
import ../rules/settings { Settings }
import ./small { dump_of }

with test_tabs

fn open_noisy(dump: Str = dump_of(small.counts)) -> BrowserTab {
  small.open(dump: dump, settings: Settings { slices: 5, tolerance: 12 })
}

// One of the readout's figures, for each slice.
fn figures(tab: BrowserTab, name: Str) -> Text {
  go_to(tab, "Fold")
  at = tab.texts(css(".readout dt")).find(name) else panic("the readout lacks that figure")
  slices = tab.value("Slices").to_int() else panic("the slices aren't a number")
  List
    .filled_by(slices, slice => {
      tab.type("Slice", "{slice + 1}")
      tab.texts(css(".readout dd"))[at].replace(" °C", "")
    })
    .join(" ")
}

fn smoothed(tab: BrowserTab) -> Text { figures(tab, "Smoothed") }

test "the chart draws the smoothed median, and the readout gives it beside the median" {
  set_time_limit(120s)
  tab = open_noisy()
  tab.type("Slice", "1")
  expect tab.texts(css(".readout dt")) == ["Low", "Median", "High"]
  expect tab.texts(css(".key-median")) == ["Median"]
  unsmoothed = [".area .band", ".tile .median"].map(path => tab.attribute(css(path), "d"))

  set(tab, :smoothing, "3")
  expect tab.texts(css(".readout dt")) == ["Low", "Median", "High", "Smoothed"]
  expect tab.texts(css(".readout dd")) == ["10.0 °C", "11.0 °C", "12.0 °C", "32.0 °C"]
  expect tab.texts(css(".key-median")) == ["Smoothed median"]
  expect [".area .band", ".tile .median"].map(path => tab.attribute(css(path), "d")) == unsmoothed

  // The chart runs from 6.166 to 59.834 °C, and the line through 32, 21, 32, 41 and 41 °C.
  expect tab.attribute(css(".area .median"), "d")
    == "M0 519L100 519L300 724L500 519L700 351L900 351L1000 351"
}

test "a slice with more samples weighs more in its neighbors' smoothed medians" {
  set_time_limit(120s)
  tab = open_noisy(dump: "{dump_of(small.counts)} 700,A,101 800,A,102 900,A,103")
  set(tab, :smoothing, "3")
  expect smoothed(tab) == "12.0 12.0 32.0 41.0 12.0"
  expect figures(tab, "Median") == "10.2 32.0 21.0 53.0 41.0"
}

test "a smoothing as wide as the orbit, or wider, takes each slice once" {
  set_time_limit(120s)
  tab = open_noisy()
  for slices in ["5", "15"] {
    set(tab, :smoothing, slices)
    expect smoothed(tab) == "32.0 32.0 32.0 32.0 32.0"
  }

  set(tab, :slices, "2")
  set(tab, :smoothing, "3")
  expect figures(tab, "Median") == "21.0 41.0" and smoothed(tab) == "32.0 32.0"
}

test "an orbit that's unticked takes no part in the smoothing" {
  set_time_limit(120s)
  tab = open_noisy()
  tab.click("Fold orbit 2")
  set(tab, :smoothing, "3")
  expect smoothed(tab) == "30.0 20.0 30.0 40.0 40.0"
}

fn open_with_modes() -> BrowserTab {
  tab = open_noisy()
  write(tab, :log, "0,COLD 6000,HOT")
  write(tab, :model, "{small.flat_model} A,0,32,HOT A,100,32,HOT")
  set(tab, :smoothing, "3")
  tab
}

test "a mode is smoothed over its own samples alone" {
  set_time_limit(120s)
  tab = open_with_modes()
  expect smoothed(tab) == "32.0 21.0 32.0 41.0 41.0"
  tab.type(css(".mode-choice select"), "COLD")
  expect smoothed(tab) == "30.0 20.0 30.0 40.0 40.0"
  tab.type(css(".mode-choice select"), "HOT")
  expect smoothed(tab) == "34.0 22.0 34.0 42.0 42.0"
}

test "a gap in one mode leaves the other curves their pairs" {
  set_time_limit(120s)
  tab = open_noisy(dump: dump_of(small.counts).replace(" 9000,A,220", ""))
  write(tab, :log, "0,COLD 6000,HOT")
  set(tab, :smoothing, "3")
  expect smoothed(tab) == "32.0 20.0 34.0 42.0 41.0"
  tab.type(css(".mode-choice select"), "HOT")
  expect smoothed(tab) == "34.0 34.0 – 56.0 42.0"
  tab.type(css(".mode-choice select"), "COLD")
  expect smoothed(tab) == "30.0 20.0 30.0 40.0 40.0"
}

// The third slice's counts are off the table.
fn open_with_gap() -> BrowserTab {
  tab = open_noisy(dump: dump_of([100, 300, 1001, 500, 400, 120, 340, 1001, 560, 420]))
  set(tab, :smoothing, "3")
  tab
}

test "an empty slice has no smoothed median, and the line stops at it" {
  set_time_limit(120s)
  tab = open_with_gap()
  expect smoothed(tab) == "32.0 32.0 – 53.0 41.0"
  expect tab.attribute(css(".area .median"), "d")
    == "M0 519L100 519L300 519L400 519M600 127L700 127L900 351L1000 351"
}

test "a model that's right doesn't fail beside a gap" {
  set_time_limit(120s)
  tab = small.open(
    dump: "300,A,50 900,A,150 1500,A,250 2700,A,450 3300,A,450 3900,A,350 4500,A,250 5100,A,150 5700,A,50",
    entries: "0 6000",
    model: "A,0,0 A,50,50 A,100,0",
    settings: Settings { slices: 10, tolerance: 2, smoothing: 3 },
  )
  expect correlation(tab) == [",A,1,0,9,0.000,0.000,0.000,5.00,2.000,partial"]
  for (smoothing, wanted) in [
    ("3", "5 15 25  45 45 35 25 15 5"),
    ("5", "15 15 25  35 45 35 25 15 15"),
    ("15", "20 25 25  20 20 25 25 25 20"),
  ] {
    set(tab, :smoothing, smoothing)
    cells = downloaded_rows(tab, :curves).map(line => Text(line.cut_last(',').1 else ""))
    expect cells.join(" ").replace(".000", "") == wanted
  }
}

test "a smoothing that's refused gets a message, and changes nothing" {
  set_time_limit(120s)
  tab = open_noisy()
  set(tab, :smoothing, "3")
  for typed in ["0", "2", "17", "1.5", "", "-1", "three"] {
    expect tab.count(css(".toast")) == 0
    set(tab, :smoothing, typed)
    expect tab.has_text(css(".toast"), "an odd whole number of slices from 1 to 15")
    expect tab.value("Smoothing") == "3"
    tab.reload()
    expect tab.value("Smoothing") == "3"
  }

  expect smoothed(tab) == "32.0 21.0 32.0 41.0 41.0"
}

test "the smoothing starts at 1, and is cleared and restored with the rest" {
  set_time_limit(120s)
  tab = open_noisy()
  expect tab.value("Smoothing") == "1"
  set(tab, :smoothing, "3")
  tab.click("Clear everything")
  tab.click("Undo")
  go_to(tab, "Fold")
  expect tab.value("Smoothing") == "3"

  tab.click("Clear everything")
  add_dump(tab, "0,A,1")
  write(tab, :entries, "0 6000")
  go_to(tab, "Fold")
  expect tab.has_text(css(".alert"), "A has no curve") and tab.value("Smoothing") == "1"
}

test "settings that were saved before there was smoothing open with it off" {
  set_time_limit(120s)
  tab = open_tab("/")
  expect tab.value("Smoothing") == "1"
  older = `"slices":5,"stuck_samples":8,"stuck_minutes":15,"trusted":[],"choices":[]`
  tab.store(:local, "settings", "\{{older},\"settling_minutes\":0,\"tolerance\":12}")
  tab.reload()
  expect tab.value("Slices") == "5" and tab.value("Smoothing") == "1"
  expect tab.count(css(".alert")) == 0
}

test "the correlation and Fold's sentence judge the smoothed median, and say so" {
  set_time_limit(120s)
  tab = open_noisy()
  expect correlation(tab) == [",A,2,0,5,-0.400,14.724,-21.000,10.00,12.000,fail"]
  expect tab.has_text(css(".correlation > .muted"), "Median minus model, at the middle")

  set(tab, :smoothing, "3")
  expect tab.texts(css(".comparison")) == [
    "Median (smoothed over 3 slices) minus model averages +1.400 °C over 5 slices, with a root mean square of 7.523 °C, and reaches −11.000 °C at 30.00 min.",
  ]
  expect correlation(tab) == [",A,2,0,5,1.400,7.523,-11.000,30.00,12.000,pass"]
  expect tab.downloads()[1].text().lines()[0] == tab.downloads()[0].text().lines()[0]
  expect tab.has_text(css(".correlation > .muted"), "Median (smoothed over 3 slices) minus model")
  expect tab.texts(css(".correlation tbody tr > *"))
    == ["overall", "A", "pass", "2", "0", "5", "1.400", "7.523", "-11.000", "30.00"]

  set(tab, :smoothing, "15")
  expect tab.has_text(css(".comparison"), "(smoothed over 5 slices) minus model averages 0.000 °C")
}

test "a mode's model is judged against that mode's smoothed median" {
  set_time_limit(120s)
  expect correlation(open_with_modes()) == [
    ",A,2,0,5,1.400,7.523,-11.000,30.00,12.000,pass",
    "COLD,A,1,0,0,,,,,12.000,no model",
    "HOT,A,1,0,5,2.800,7.849,-10.000,30.00,12.000,pass",
  ]
}

test "smoothing doesn't let a curve with an empty slice pass, or fill that slice's row" {
  set_time_limit(120s)
  tab = open_with_gap()
  set(tab, :tolerance, "21")
  expect correlation(tab) == [",A,2,2,4,7.500,11.424,21.000,70.00,21.000,partial"]
  expect downloaded_rows(tab, :curves)[2] == "A,3,144.00,216.00,40.00,60.00,0,,,,"
}

const plain_heading = "sensor,slice,from_deg,to_deg,from_min,to_min,samples,low_c,median_c,high_c"

const smoothed_rows: List<Text> = [
  "A,1,0.00,72.00,0.00,20.00,2,10.000,11.000,12.000,32.000",
  "A,2,72.00,144.00,20.00,40.00,2,30.000,32.000,34.000,21.000",
  "A,3,144.00,216.00,40.00,60.00,2,20.000,21.000,22.000,32.000",
  "A,4,216.00,288.00,60.00,80.00,2,50.000,53.000,56.000,41.000",
  "A,5,288.00,360.00,80.00,100.00,2,40.000,41.000,42.000,41.000",
]

const smoothed_curves = CsvFile { heading: "{plain_heading},smoothed_c", rows: smoothed_rows }

test "smoothing adds a last column to the curves, and changes nothing else in the files" {
  set_time_limit(120s)
  tab = open_noisy()
  plain_rows = smoothed_rows.map(row => Text(row.cut_last(',').0))
  expect read_csv(download(tab, :curves)) == CsvFile { heading: plain_heading, rows: plain_rows }
  expect read_csv(download(tab, :mode_curves))
    == CsvFile { heading: "mode,{plain_heading}", rows: [] }
  expect tab.count(css(".curves thead th")) == 9
  fates = download(tab, :fates)

  set(tab, :smoothing, "3")
  expect download(tab, :fates) == fates
  expect read_csv(download(tab, :curves)) == smoothed_curves
  tab.click("Copy curves")
  expect tab.copied() == download(tab, :curves)
  expect tab.texts(css(".curves thead th"))[8..] == ["High (°C)", "Smoothed (°C)"]
  expect tab.texts(css(".curves tbody tr > :last-child"))
    == ["32.000", "21.000", "32.000", "41.000", "41.000"]
}

test "the file of every mode's curves has each mode's own smoothed medians" {
  set_time_limit(120s)
  tab = open_with_modes()
  file = read_csv(download(tab, :mode_curves))
  expect file.heading == "mode,{smoothed_curves.heading}"
  expect file.rows.map(line => "{line.cut(',').0} {line.cut_last(',').1 else ""}") == [
    "COLD 30.000", "COLD 20.000", "COLD 30.000", "COLD 40.000", "COLD 40.000",
    "HOT 34.000", "HOT 22.000", "HOT 34.000", "HOT 42.000", "HOT 42.000",
  ]
  expect read_csv(download(tab, :curves)) == smoothed_curves
}

test "a table that's sorted by the smoothed median survives another tab's turning it off" {
  set_time_limit(120s)
  tab = open_noisy()
  set(tab, :smoothing, "3")
  go_to(tab, "Export")
  tab.click(css(".curves thead th:last-child button"))
  expect tab.texts(css(".curves tbody tr > :nth-child(2)")) == ["2", "1", "3", "4", "5"]
  other = open_tab("/")
  set(other, :smoothing, "1")
  expect tab.texts(css(".curves tbody tr > :last-child"))
    == ["12.000", "34.000", "22.000", "56.000", "42.000"]
  set(other, :smoothing, "5")
  expect tab.texts(css(".curves tbody tr > :last-child")) == List.filled(5, Text("32.000"))
}
