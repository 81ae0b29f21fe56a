// What each setting's field accepts, refuses and says, in the small mission.
import test_tabs { BrowserTab, css }
import ../helpers { Setting, correlation, open_setting, set }
import ./small

with test_tabs

// The reload shows that it's what was saved.
fn expect_shown(tab: BrowserTab, setting: Setting, shown: Str) {
  expect tab.value(setting.label) == shown
  tab.reload()
  open_setting(tab, setting)
  expect tab.value(setting.label) == shown
}

test "the slices go back after anything but a whole number from 1 to 720" {
  set_time_limit(120s)
  tab = small.open()
  for typed in ["0", "721", "2.5", ""] {
    set(tab, :slices, typed)
    expect_shown(tab, :slices, "5")
    expect correlation(tab) == [small.passing]
  }

  set(tab, :slices, "720")
  expect correlation(tab) == [",A,2,0,5,-0.400,14.724,-21.000,10.07,21.000,partial"]
}

test "so do the stuck rule's minutes, which may be 0" {
  set_time_limit(120s)
  tab = small.open()
  for (typed, shown) in [("-1", "15"), ("1000001", "15"), ("0", "0")] {
    set(tab, :stuck_minutes, typed)
    expect_shown(tab, :stuck_minutes, shown)
  }
}

test "a setting that's accepted is tidied, and gets no message" {
  set_time_limit(120s)
  tab = small.open()
  for (setting, typed, shown) in [
    (Setting.period, "1,436.070", "1436.07"),
    (Setting.settling, "1,000", "1000"),
    (Setting.smoothing, "03", "3"),
    (Setting.tolerance, "021.000", "21"),
  ] {
    set(tab, setting, typed)
    expect tab.count(css(".toast")) == 0
    expect_shown(tab, setting, shown)
  }
}

test "a decimal comma gets its setting's own message, and changes nothing" {
  set_time_limit(120s)
  tab = small.open()
  for (setting, typed, shown, message) in [
    (
      Setting.period,
      "1,00",
      "",
      "The orbit period has to be blank, or from 20 to 100,000 minutes with up to three decimals.",
    ),
    (Setting.settling, "1,5", "0", "The settling time has to be whole minutes from 0 to 100,000."),
    (
      Setting.smoothing,
      "0,3",
      "1",
      "The smoothing has to be an odd whole number of slices from 1 to 15.",
    ),
    (
      Setting.tolerance,
      "0,021",
      "21",
      "The tolerance has to be from 0 to 100 °C, with up to three decimals.",
    ),
  ] {
    set(tab, setting, typed)
    expect tab.count(css(".toast")) == 1 and tab.has_text(css(".toast"), message)
    expect_shown(tab, setting, shown)
    expect correlation(tab) == [small.passing]
  }
}
