// Slips in the names in tables and models.
import test_tabs { css, open_tab }
import ../helpers { correlation, fates, go_to, open_field, problems, warnings, write }
import ./small

with test_tabs

fn alternating(name: Str) -> Text {
  "A,0,0 B,0,0 {name},500,80 B,500,80 A,1000,100 B,1000,100 C,0,0 C,1000,100"
}

fn no_samples(names: Str) -> Text {
  "There's a table or a model, but no samples in the dumps in use, for {names}. A slip in a name can leave a hole in another table or model."
}

fn not_logged(names: Str) -> Text {
  "There's a model for {names}, which no log in use has. A slip in a mode, or a decimal comma, can leave a hole in another model."
}

test "a slip among alternating lines costs the sensors on both sides of it their tables" {
  set_time_limit(120s)
  tab = small.open(dump: "600,A,500 600,B,500 600,C,500", tables: alternating("A"))
  expect fates(tab) == ["A kept 80.000", "B kept 80.000", "C kept 50.000"]
  for (name, why) in [
    ("a", "“a” isn't on any other line."),
    ("", "A blank isn't a sensor's name."),
  ] {
    write(tab, :calibration, alternating(name))
    expect fates(tab)
      == ["A no usable calibration table", "B no usable calibration table", "C kept 50.000"]
    expect problems(tab, :calibration) == ["Line 3: {why} The tables for A and B aren't used."]
  }
}

test "and their models, but a repeated heading doesn't" {
  set_time_limit(120s)
  tab = small.open(model: "A,0,32 B,0,5 C,0,5 a,50,90 B,50,5 C,50,5 A,100,32 B,100,5 C,100,5")
  expect correlation(tab) == [",A,2,0,0,,,,,21.000,no model"]
  expect problems(tab, :model)
    == ["Line 4: “a” isn't on any other line. No model for A, B or C is used."]

  heading = "sensor,minutes,celsius,mode"
  write(tab, :model, "A,0,32 A,100,32 B,0,5 B,100,5 {heading} A,0,32,HOT A,100,32,HOT")
  expect correlation(tab) == [small.passing]
  expect problems(tab, :model) is [only] and only.starts_with("Line 5: ")
  expect warnings(tab)
    == [helpers.unread_warning, no_samples("the sensor “B”"), not_logged("the mode “HOT”")]
}

test "a slip at either end of a table only shortens it" {
  set_time_limit(120s)
  tab = small.open(dump: "600,A,250 1800,A,750", tables: "a,0,0 A,500,80 A,1000,100")
  report = "A table needs at least two points. The table for a isn't used."
  expect problems(tab, :calibration) == ["Line 1: {report}"]
  expect fates(tab) == ["A outside the calibration table", "A kept 90.000"]

  write(tab, :calibration, "A,0,0 A,500,80 a,1000,100")
  expect problems(tab, :calibration) == ["Line 3: {report}"]
  expect fates(tab) == ["A kept 40.000", "A outside the calibration table"]
}

test "the same slip on two lines is named, as are two decimal commas, and no figure changes" {
  set_time_limit(120s)
  tab = small.open()
  expect warnings(tab) == []
  usual = fates(tab)
  write(tab, :calibration, "A,0,0 a,400,70 a,500,80 A,1000,100")
  expect warnings(tab) == [no_samples("the sensor “a”")]
  write(tab, :model, "A,0,32 A,30,80,5 A,70,90,5 A,100,32")
  expect warnings(tab) == [no_samples("the sensor “a”"), not_logged("the mode “5”")]
  expect fates(tab) == usual and correlation(tab) == [small.passing]
}

test "a dump that's switched off and a log that's refused don't count" {
  set_time_limit(120s)
  tab = small.open(model: "A,0,32,HOT A,100,32,HOT")
  write(tab, :log, "0,HOT")
  expect warnings(tab) == []
  write(tab, :log, "0,HOT 0,COLD")
  open_field(tab, :dump)
  tab.click("Use this dump")
  expect warnings(tab) == [no_samples("the sensor “A”"), not_logged("the mode “HOT”")]
}

test "a long list ends with a count, and long names fit on a phone" {
  set_time_limit(120s)
  names = List.filled_by(23, at => "{"S".repeat(80)}{at}")
  tab = small.open(model: names.map(name => "{name},0,0 {name},1,1").join(" "))
  expect warnings(tab) == [no_samples("the sensors “{names[..20].join("”, “")}” and 3 more")]
  tab.resize(390, 800)
  for stage in ["Fold", "Export"] {
    go_to(tab, stage)
    expect not tab.overflows_horizontally(css("html"))
  }
}

test "the example has no such notice" {
  set_time_limit(120s)
  tab = open_tab("/")
  go_to(tab, "Export")
  expect tab.texts(css(".caveat")) is [only] and only.starts_with("1 of 14 orbits was left out")
}
