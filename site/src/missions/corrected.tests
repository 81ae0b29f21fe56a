// Ticks and unticks, after the shadow entries have been corrected.
import test_tabs { BrowserTab }
import ../helpers { correlation, go_to, warnings, write }
import ./small

with test_tabs

fn ticks(tab: BrowserTab, orbits: Int) -> List<Bool> {
  go_to(tab, "Fold")
  List.filled_by(orbits, at => tab.is_checked("Fold orbit {at + 1}"))
}

test "an unticked orbit stays out until one of its entries has moved by 10 minutes" {
  set_time_limit(120s)
  failing = ",A,1,0,5,-2.000,14.283,-22.000,10.00,21.000,fail"
  tab = small.open()
  expect correlation(tab) == [small.passing]
  go_to(tab, "Fold")
  tab.click("Fold orbit 2")
  expect correlation(tab) == [failing]
  for entries in ["0 6000 12000.5", "0 6000 12599.999", "1 6001 12001"] {
    write(tab, :entries, entries)
    expect correlation(tab) == [failing] and ticks(tab, 2) == [true, false]
  }

  tab.reload()
  expect correlation(tab) == [failing] and ticks(tab, 2) == [true, false]
  write(tab, :entries, "0 6000 12600")
  expect ticks(tab, 2) == [true, true]
}

test "a tick stays too, and the latest click wins even over one on the very same entries" {
  set_time_limit(120s)
  tab = small.open(entries: "0 6000 12000 19000")
  expect warnings(tab) is [only] and only.starts_with("1 of 3 orbits was left out")
  tab.click("Fold orbit 3")
  write(tab, :entries, "1 6001 12001 19001")
  expect ticks(tab, 3) == [true, true, true]
  tab.click("Fold orbit 3")
  write(tab, :entries, "0 6000 12000 19000")
  expect ticks(tab, 3) == [true, true, false] and warnings(tab) == []
}

test "ticks that were saved for exact entries still count, in the order that they were made" {
  set_time_limit(120s)
  tab = small.open(entries: "0 6000 12000.5")
  tick = `{"start":6000000,"end":12000500,"is_folded":true}`
  untick = `{"start":6000000,"end":12000000,"is_folded":false}`
  tab.store(:local, "settings", "\{\"choices\":[{tick},{untick}]}")
  tab.reload()
  expect ticks(tab, 2) == [true, false]
}
