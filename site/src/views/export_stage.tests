import test_tabs { css }
import ../helpers { add_dump, download, downloaded_rows, go_to, open_mission, read_csv }

with test_tabs

test "the table, the download and the clipboard have the same curves" {
  tab = open_mission()
  go_to(tab, "Export")
  expect tab.texts(css(".curves tbody tr:first-child > *"))
    == ["A", "1", "0.00", "0.00", "0.56", "2", "10.000", "20.000", "30.000"]
  file = download(tab, :curves)
  rows = read_csv(file).rows
  expect rows.size == 2 * 72
  expect rows[0] == "A,1,0.00,5.00,0.00,0.56,2,10.000,20.000,30.000"
  expect rows[2] == "A,3,10.00,15.00,1.11,1.67,0,,,"
  tab.click("Copy curves")
  expect tab.copied() == file
}

test "the account of samples names the dump and line of each copy" {
  rows = downloaded_rows(open_mission(), :fates)
  expect rows.size == 11
  expect rows[1]
    == "A,1970-01-01T00:01:00Z,220,kept,1,2,12.000,Dump 1 line 3: 220 | Dump 2 line 2: 220"
}

test "the export warns of clipped curves and unread lines" {
  tab = open_mission()
  add_dump(tab, "garbage")
  go_to(tab, "Export")
  warnings = tab.texts(css("p.warning"))
  expect warnings[0].starts_with("Some counts of A fell outside")
  expect warnings[1].starts_with("Some of what was pasted couldn't be read.")
}

test "the warnings go once the table covers every count, and the missed entry is given" {
  tab = open_mission()
  tab.type("Shadow times", helpers.entries + "\n7200")
  tab.click("Calibration tables")
  tab.type("Calibration points", "A,0,-10\nA,501,40")
  for stage in ["Fold", "Export"] {
    go_to(tab, stage)
    expect tab.count(css("p.warning")) == 0
  }
}
