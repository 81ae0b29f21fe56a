import test_tabs { becomes_true, css, open_tab }
import ./helpers { add_dump, go_to, open_empty, open_mission }

with test_tabs

test "the page opens on the example, and shows the sensor that's chosen" {
  tab = open_tab("/")
  expect tab.texts(css(".sensors strong"))
    == ["ARRAY", "BATTERY", "CAMERA", "RADIO", "STAR_TRACKER"]
  expect tab.count(css(".area .hatched")) == 0
  tab.click("CAMERA")
  expect tab.count(css(".area .hatched")) == 1
}

const tiles = ".sources .tile small"

test "what's pasted is counted, folded, and still there after a reload" {
  tab = open_mission()
  expect tab.texts(css(tiles))
    == ["7 samples", "6 samples", "1 table", "3 orbits", "Optional", "Optional"]
  tab.reload()
  expect tab.texts(css(".sensors small")) == ["−5.0 °C to 30.0 °C", "No calibration table"]
}

test "the page says what's still missing" {
  tab = open_empty()
  go_to(tab, "Fold")
  expect tab.is_visible("There are no samples yet.")
  tab.click("Paste your data")
  tab.click("Paste the first dump")
  tab.type("Telemetry", "0,A,1")
  go_to(tab, "Fold")
  expect tab.is_visible("It takes two shadow entries to make an orbit.")
}

test "a line that can't be read is named until it's mended" {
  tab = open_empty()
  add_dump(tab, "0,A,1\n60,A,hot")
  expect tab.texts(css(".problems li"))
    == ["Line 2: “hot” isn't a whole number of counts that fits in 32 bits."]
  expect tab.texts(css(tiles))[0] == "1 sample, 1 problem"
  tab.type("Telemetry", "0,A,1\n60,A,2")
  expect tab.count(css(".problems")) == 0
}

test "a dump that's switched off stays out of the curves" {
  tab = open_mission()
  tab.click("Dump 1")
  tab.click("Use this dump")
  go_to(tab, "Fold")
  expect tab.texts(css(".sensors small")) == ["−3.9 °C to 25.0 °C"]
}

test "removing a dump can be undone, and leaves its neighbor's text alone" {
  tab = open_mission()
  tab.click("Dump 1")
  tab.click("Remove")
  expect tab.value("Telemetry") == helpers.second_dump
  tab.click("Undo")
  expect tab.value("Telemetry") == helpers.first_dump
  expect tab.texts(css(tiles))[..2] == ["7 samples", "6 samples"]
}

test "clearing everything and loading the example can be undone" {
  tab = open_mission()
  tab.click(each("Clear everything", "Load the example"))
  expect tab.value("Shadow times") != helpers.entries
  tab.click("Undo")
  expect tab.value("Shadow times") == helpers.entries
  expect tab.texts(css(tiles))[..2] == ["7 samples", "6 samples"]
}

test "a late Undo doesn't lose what was pasted since" {
  tab = open_mission()
  tab.click("Clear everything")
  tab.type("Shadow times", "77")
  tab.click("Undo")
  expect tab.value("Shadow times") == helpers.entries
  tab.click("Undo")
  expect tab.value("Shadow times") == "77"
}

test "two tabs share their edits, and neither loses the other's" {
  first = open_mission()
  second = open_tab("/")
  go_to(second, "Paste")
  second.type("Telemetry", "0,A,1")
  first.type("Shadow times", "0\n6000")
  for tab in [first, second] {
    expect tab.texts(css(tiles))[..4] == ["1 sample", "6 samples", "1 table", "1 orbit"]
  }
}

test "a tab that slept through another's choice of orbits doesn't undo it" {
  tab = helpers.open_folded()
  theirs = `{"choices":[{"start":0,"end":2400000,"is_folded":false}]}`
  tab.store(:local, "settings", theirs, is_heard: false)
  tab.click("Fold orbit 3")
  tab.reload()
  expect not tab.is_checked("Fold orbit 1") and tab.is_checked("Fold orbit 3")
}

test "settings still add up while the browser can't save them" {
  tab = helpers.open_folded()
  tab.set_storage_full(true)
  tab.click("Fold orbit 1")
  tab.click("Fold orbit 3")
  expect not tab.is_checked("Fold orbit 1") and tab.is_checked("Fold orbit 3")
  expect tab.has_text(css("[role=alert]"), "couldn't be saved")
}

test "dropped files become dumps, but not one that isn't text" {
  tab = open_empty()
  tab.add_file("pass.csv", "text/csv", "0,A,1\r\n60,A,2\r\n".bytes)
  tab.add_file("pass.bin", "application/octet-stream", [0xff, 0xc0, 0x00])
  tab.drop_files(css(".drop-zone"), ["pass.bin", "pass.csv"])
  expect becomes_true(
    5s,
    () => tab.texts(css(tiles)) == ["2 samples", "0 tables", "0 orbits", "Optional", "Optional"],
  )
  expect tab.has_text(css(".toast"), "pass.bin couldn't be read as UTF-8 text.")
}

test "a file's lines are counted as its field shows them, however they end" {
  tab = open_empty()
  tab.add_file("pass.csv", "text/csv", "# pass 1\r0,A,1\r60,A,2\r120,A,hot\r".bytes)
  tab.drop_files(css(".drop-zone"), ["pass.csv"])
  expect becomes_true(5s, () => tab.texts(css(tiles))[0] == "2 samples, 1 problem")
  expect tab.texts(css(".problems li"))[0].starts_with("Line 4:")
}

test "a dump of 100,000 samples is read whole, though it can't be edited" {
  set_time_limit(120s)
  tab = open_empty()
  text = List.filled_by(100_000, second => "{second},A,{second % 500}").join("\n")
  tab.add_file("long.csv", "text/csv", text.bytes)
  tab.drop_files(css(".drop-zone"), ["long.csv"])
  expect becomes_true(5s, () => tab.texts(css(tiles))[0] == "100,000 samples")
  expect tab.is_visible("This is too long to edit here, but all of it is read.")
}

// This takes a few seconds. To run the pipeline again after each file would take minutes.
test "hundreds of files that are dropped together are read in good time, and in order" {
  set_time_limit(60s)
  tab = open_empty()
  names = List.filled_by(600, at => "pass{at}.csv")
  for at, name in names {
    lines = List.filled_by(200, line => "{at * 200 + line},A,{line}")
    tab.add_file(name, "text/csv", lines.join("\n").bytes)
  }

  tab.drop_files(css(".drop-zone"), names)
  expect becomes_true(5s, () => tab.texts(css("[role=tab] b"))[0] == "120,000")
  expect tab.texts(css(".sources .tile strong"))[..600] == names
  expect tab.value("Dump name") == "pass599.csv"
}

test "every stage fits on a phone" {
  set_time_limit(120s)
  tab = open_tab("/")
  tab.resize(390, 800)
  for stage in ["Paste", "Remove repeats", "Convert", "Mask stuck", "Fold", "Export"] {
    go_to(tab, stage)
    expect not tab.overflows_horizontally(css("html"))
  }
}

test "saved data that can't be read isn't passed over in silence" {
  tab = open_tab("/")
  tab.store_file("sources/current", "damaged".bytes)
  tab.reload()
  expect tab.has_text(css(".alert"), "What's saved in this browser couldn't be read.")
}

test "nor are settings that can't be read, since the defaults give other curves" {
  tab = helpers.open_folded()
  expect tab.count(css(".alert")) == 0
  tab.store(:local, "settings", each("damaged", `{"slices":0}`, `{"smoothing":2}`))
  tab.reload()
  expect tab.value("Slices") == "72"
  expect tab.texts(css(".alert")).any(text => text.starts_with("Your settings couldn't be read"))
  tab.type("Slices", "4")
  tab.press("enter")
  expect tab.count(css(".alert")) == 0
}

test "absurd times, counts and tables break no stage" {
  set_time_limit(120s)
  tab = open_empty()
  add_dump(
    tab,
    "0001-01-01T00:00Z,A,-2147483648\n9999-01-01T00:00Z,A,4294967295\n5,B,1\n5,B,2\n5,C,1",
  )
  tab.click("Calibration tables")
  tab.paste("Calibration points", "A,-2147483648,-273.15\nA,4294967295,10000\nC,0,5\nC,1,5")
  tab.click("Shadow entries")
  tab.paste("Shadow times", "0000-01-01T00:00Z\n9999-12-31T23:59Z")
  for sensor in ["A", "B", "C"] {
    go_to(tab, "Fold")
    tab.click(sensor)
    for stage in ["Remove repeats", "Convert", "Mask stuck", "Export"] { go_to(tab, stage) }
  }

  go_to(tab, "Fold")
  expect tab.texts(css(".sensors small"))
    == ["−273.2 °C to 10000.0 °C", "No calibration table", "5.0 °C to 5.0 °C"]
}

test "clicking and typing at random breaks nothing" {
  set_time_limit(120s)
  helpers.open_folded().run_random_steps(80)
}
