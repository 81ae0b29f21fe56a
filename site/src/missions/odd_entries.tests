// Missions with doubled, false and missed shadow entries, which were worked out by hand.
import test_tabs { BrowserTab, css }
import ../helpers { downloaded_rows, go_to, problems, set, warnings }
import ../rules/settings { Settings }
import ./small

with test_tabs

// The small mission's table, in four slices and with no model.
fn open_with(entries: Str, dump: Str) -> BrowserTab {
  small.open(dump: dump, entries: entries, model: "", settings: Settings { slices: 4 })
}

// Each slice's minutes, number of samples, low, median and high, from the download.
fn slices(tab: BrowserTab) -> List<Text> {
  downloaded_rows(tab, :curves).map(row => row.split(',').list()[4..].join(","))
}

fn passed_over(line: Int, used: Int) -> Text {
  "Line {line}: This entry is passed over, since it's less than 20 minutes after the one on line {used}."
}

test "two predictions of the same entries fold the real orbits, and not the slivers" {
  tab = open_with("0 6000 12000 2 6002 12002", "1,A,500 100,A,100 6100,A,200")
  expect tab.texts(css(".orbits h2")) == ["2 of 2 orbits folded"]
  expect slices(tab) == [
    "0.00,25.00,3,10.000,20.000,50.000",
    "25.00,50.00,0,,,",
    "50.00,75.00,0,,,",
    "75.00,100.00,0,,,",
  ]
  expect problems(tab, :entries) == [passed_over(4, 1), passed_over(5, 2), passed_over(6, 3)]
  expect tab.texts(css("[role=tab] .danger")) == ["3 problems"]
  expect warnings(tab) is [only] and only.starts_with("3 shadow entries were passed over")
}

test "a false entry soon after a true one doesn't shift the orbit" {
  tab = open_with("0 6000 6300 12000 18000", "6100,A,250 7500,A,300")
  expect tab.texts(css(".orbits tbody tr > :nth-child(4)")) == ["0", "2", "0"]
  expect slices(tab)[..2]
    == ["0.00,25.00,1,25.000,25.000,25.000", "25.00,50.00,1,30.000,30.000,30.000"]
  expect problems(tab, :entries) == [passed_over(3, 2)]
  expect warnings(tab) is [only] and only.starts_with("1 shadow entry was passed over")
}

test "an orbit may last just 20 minutes, counted from the last entry that was used" {
  tab = open_with("0 0 700 1199.999 1200 2400", "0,A,0")
  expect tab.texts(css(".orbits tbody tr > :nth-child(3)")) == ["20.0 min", "20.0 min"]
  expect problems(tab, :entries) == [passed_over(3, 1), passed_over(4, 1)]
}

test "every entry that's passed over is listed, however many lines can't be read" {
  doubled = List.filled_by(12, at => "{at * 6000} {at * 6000 + 2}").join(" ")
  tab = open_with("x1 ".repeat(10) + doubled, "0,A,0")
  expect problems(tab, :entries)[8..]
    == List.filled_by(12, at => passed_over(12 + 2 * at, 11 + 2 * at)) + [Text("…and 2 more.")]
}

test "entries that were passed over are warned of even where there's no curve, or no orbit" {
  tab = open_with("0 6000", "0,B,0 -1,A,0")
  expect warnings(tab) == [] and problems(tab, :entries) == []
  tab.type("Shadow times", each("0\n2\n6000", "0\n2"))
  expect warnings(tab) is [only] and only.starts_with("1 shadow entry was passed over")
}

// Two of the three orbits lack an entry.
fn open_sparse() -> BrowserTab {
  open_with("0 6000 18000 30000", "3000,A,100 9000,A,200 21000,A,300")
}

test "a period picks the true orbit out from double ones, until it's blanked" {
  tab = open_sparse()
  by_median = slices(tab)
  expect by_median[1..3] == ["50.00,100.00,2,20.000,25.000,30.000", "100.00,150.00,0,,,"]

  set(tab, :period, "100")
  by_period = slices(tab)
  expect by_period == [
    "0.00,25.00,0,,,",
    "25.00,50.00,0,,,",
    "50.00,75.00,1,10.000,10.000,10.000",
    "75.00,100.00,0,,,",
  ]
  tab.reload()
  tab.type("Slice", "3")
  expect tab.texts(css(".readout p")) == ["50.00 to 75.00 min, 1 sample"]
  expect slices(tab) == by_period

  set(tab, :period, "")
  expect slices(tab) == by_median
}

test "a period may leave every orbit out, and a tick still decides" {
  tab = open_sparse()
  set(tab, :period, "300")
  expect slices(tab)
    == ["0.00,75.00,0,,,", "75.00,150.00,0,,,", "150.00,225.00,0,,,", "225.00,300.00,0,,,"]
  go_to(tab, "Fold")
  tab.click("Fold orbit 1")
  expect slices(tab)[2] == "150.00,225.00,1,10.000,10.000,10.000"
}

test "an orbit is folded up to just a tenth off the period" {
  tab = open_with("0 6600 13200.001", "10,A,100 10,B,100")
  set(tab, :period, "100")
  go_to(tab, "Fold")
  expect tab.is_checked("Fold orbit 1") and not tab.is_checked("Fold orbit 2")
  expect tab.texts(css(".orbits tbody tr > :nth-child(3)")) == ["110.0 min", "irregular 110.0 min"]
  tab.click("B")
  tab.type("Slices", "1")
  tab.press("enter")
  expect slices(tab) == ["0.00,100.00,1,10.000,10.000,10.000", "0.00,100.00,0,,,"]
}

test "a period that's refused gets a message, and changes nothing" {
  tab = open_sparse()
  set(tab, :period, "300")
  expect tab.count(css(".toast")) == 0
  set(tab, :period, "19.999")
  expect tab.has_text(css(".toast"), "from 20 to 100,000 minutes")
  expect tab.value("Orbit period") == "300"
  expect slices(tab)[0] == "0.00,75.00,0,,,"
}

test "settings from before there was a period have none, and its decimals are saved" {
  tab = open_sparse()
  tab.store(
    :local,
    "settings",
    `{"slices":1,"stuck_samples":8,"stuck_minutes":15,"trusted":[],"choices":[]}`,
  )
  tab.reload()
  expect problems(tab, :entries) == [] and tab.value("Orbit period") == ""
  set(tab, :period, " 94.625 ")
  tab.reload()
  expect problems(tab, :entries) == [] and tab.value("Orbit period") == "94.625"
  expect slices(tab) == ["0.00,94.63,1,10.000,10.000,10.000"]
}

// Slice 3's middle is at 62.5 minutes, where the model says 6.25 °C. By the median it's at 125.
test "a period places the model and the shadow, and makes no orbit by itself" {
  tab = open_with("0,1500 6000 18000 30000", "3000,A,100")
  set(tab, :period, "100")
  tab.click("Thermal model")
  tab.paste("Predicted temperatures", "A,0,0\nA,200,20")
  go_to(tab, "Fold")
  expect tab.has_text(css(".comparison"), "+3.750 °C at 62.50 min")
  expect tab.attribute(css(".area .shadow"), "style") == "left: 0%; width: 25%;"

  expect problems(tab, :entries) == []
  tab.type("Shadow times", "0")
  go_to(tab, "Fold")
  expect tab.is_visible("It takes two shadow entries to make an orbit.")
}

fn left_out(how_many: Str, length: Str) -> Text {
  "{how_many} left out, for being more than a tenth off the {length} minutes. You can tick orbits under Fold, or set the orbit period beside the shadow entries."
}

test "Fold and Export say how many orbits the page left out, and against what length" {
  tab = open_sparse()
  expect warnings(tab) == [left_out("1 of 3 orbits was", "median length of 200")]
  set(tab, :period, "100")
  tab.reload()
  expect warnings(tab) == [left_out("2 of 3 orbits were", "given period of 100")]
  set(tab, :period, "300")
  expect warnings(tab) == [left_out("3 of 3 orbits were", "given period of 300")]
  expect tab.is_visible("A has no curve, since all its samples were dropped: orbit left out.")
  set(tab, :period, "1436.075")
  expect warnings(tab) == [left_out("3 of 3 orbits were", "given period of 1,436.075")]
}

test "an orbit that the engineer has decided on isn't warned of" {
  tab = open_sparse()
  tab.click("Fold orbit 2")
  expect warnings(tab) == [left_out("1 of 3 orbits was", "median length of 200")]
  for _ in 0..2 {
    tab.click("Fold orbit 1")
    expect warnings(tab) == []
  }
}
