// A mission that's small enough to work out by hand, and the steps that page tests share.
import test_tabs { BrowserTab, css, open_tab, role }

// A is at (counts - 100) / 10 °C, from 0 to 500 counts. B has no table.
pub const calibration = "A,0,-10\nA,500,40"

// Orbits 1 and 2 last 40 minutes. An entry was missed, so orbit 3 lasts 80.
pub const entries = "0,600\n2400\n4800\n9600"

// A is repeated at 60 seconds, conflicts at 700, and is off its table at 800. It's in orbit 3 at
// 5000, and in no orbit at 9600. In four slices, that leaves 10, 12 and 30 °C, then -5 °C, then
// nothing, and then 20 and 25 °C.
pub const first_dump = "2400,A,400\n0,A,200\n60,A,220\n700,A,60\n800,A,501\n600,A,50\n0,B,7"
pub const second_dump = "time,A\n60,220\n700,61\n2399,300\n4500,350\n5000,111\n9600,112"

pub fn go_to(tab: BrowserTab, stage: Str) { tab.click(css("[role=tab] strong", text: stage)) }

pub fn add_dump(tab: BrowserTab, text: Str) {
  tab.click("Add a dump")
  tab.paste("Telemetry", text)
}

pub fn open_empty() -> BrowserTab {
  tab = open_tab("/")
  tab.click("Use my own data")
  tab
}

pub fn open_mission() -> BrowserTab {
  tab = open_empty()
  add_dump(tab, first_dump)
  add_dump(tab, second_dump)
  tab.click(role(:button, "Calibration tables"))
  tab.paste("Calibration points", calibration)
  tab.click("Shadow entries")
  tab.paste("Shadow times", entries)
  tab
}

// The mission's fold, in four slices.
pub fn open_folded() -> BrowserTab {
  tab = open_mission()
  go_to(tab, "Fold")
  tab.type("Slices", "4")
  tab.press("enter")
  tab
}
