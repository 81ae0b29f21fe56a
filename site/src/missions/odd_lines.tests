// Lines of a dump that can be taken for something else, followed through to the samples' fates.
import test_tabs
import ../helpers { downloaded_rows, fates, problems, write }
import ./small

with test_tabs

test "a damaged heading stops the columns, unless its names look just like counts" {
  set_time_limit(120s)
  tab = small.open(tables: "{small.calibration} B,0,0 B,1000,100")
  write(tab, :dump, "time,A,B 600,100,200 ,7,1T1 1800,700,800")
  expect problems(tab, :dump).map(report => Text(report.cut(':').0)) == ["Line 3", "Line 4"]
  expect fates(tab) == ["A kept 10.000", "B kept 20.000"]

  write(tab, :dump, "time,A,B 600,100,200 ,7,1E5 1800,700,800")
  expect problems(tab, :dump).map(report => Text(report.cut(':').0)) == ["Line 3"]
  expect fates(tab) == ["A kept 10.000", "A kept 70.000", "B kept 20.000", "B kept 80.000"]
}

test "a leap second is the next day's first, so their samples conflict" {
  set_time_limit(120s)
  tab = small.open(
    dump: "2016-12-31T23:59:60Z,A,100 2017-01-01T00:00:00Z,A,200 2017-01-01T00:00:01Z,A,300",
    entries: "2016-12-31T23:00:00Z 2017-01-01T00:40:00Z",
  )
  expect downloaded_rows(tab, :fates) == [
    "A,2017-01-01T00:00:00Z,,conflicting copies,,,,Dump 1 line 1: 100 | Dump 1 line 2: 200",
    "A,2017-01-01T00:00:01Z,300,kept,1,4,30.000,Dump 1 line 3: 300",
  ]
}
