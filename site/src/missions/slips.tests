// Slips in the names in tables and models.
import test_tabs
import ./small { correlation, fates, problems, write }

with test_tabs

fn alternating(name: Str) -> Text {
  "A,0,0 B,0,0 {name},500,80 B,500,80 A,1000,100 B,1000,100 C,0,0 C,1000,100"
}

test "a slip among alternating lines costs the sensors on both sides of it their tables" {
  set_time_limit(120s)
  tab = small.open(dump: "600,A,500 600,B,500 600,C,500", tables: alternating("A"))
  expect fates(tab) == ["A kept 80.000", "B kept 80.000", "C kept 50.000"]
  for (name, why) in [
    ("a", "“a” isn't on any other line."),
    ("", "A blank isn't a sensor's name."),
  ] {
    write(tab, :calibration, alternating(name))
    expect fates(tab)
      == ["A no usable calibration table", "B no usable calibration table", "C kept 50.000"]
    expect problems(tab, :calibration) == ["Line 3: {why} The tables for A and B aren't used."]
  }
}

test "and their models, but a repeated heading doesn't" {
  set_time_limit(120s)
  tab = small.open(model: "A,0,32 B,0,5 C,0,5 a,50,90 B,50,5 C,50,5 A,100,32 B,100,5 C,100,5")
  expect correlation(tab) == [",A,2,0,0,,,,,21.000,no model"]
  expect problems(tab, :model)
    == ["Line 4: “a” isn't on any other line. No model for A, B or C is used."]

  heading = "sensor,minutes,celsius,mode"
  write(tab, :model, "A,0,32 A,100,32 B,0,5 B,100,5 {heading} A,0,32,HOT A,100,32,HOT")
  expect correlation(tab) == [small.passing]
  expect problems(tab, :model) is [only] and only.starts_with("Line 5: ")
}
