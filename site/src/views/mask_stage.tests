import test_tabs { BrowserTab, css }
import ../helpers { add_dump, go_to, open_mission }

with test_tabs

const nothing_masked = "Nothing is masked for this sensor."

// A holds 39 °C for three samples over two minutes.
fn open_with_a_run() -> BrowserTab {
  tab = open_mission()
  add_dump(tab, "1200,A,490\n1260,A,490\n1320,A,490")
  go_to(tab, "Mask stuck")
  tab
}

fn set_rule(tab: BrowserTab, samples: Str, minutes: Str) {
  tab.type("Least samples", samples)
  tab.type("Least minutes", minutes)
  tab.press("enter")
}

fn range_of_a(tab: BrowserTab) -> Text { tab.texts(css(".sensors small"))[0] }

test "a tighter rule masks the run, and trusting the sensor brings it back" {
  tab = open_with_a_run()
  expect tab.is_visible(nothing_masked) and range_of_a(tab) == "−5.0 °C to 39.0 °C"
  set_rule(tab, "3", "2")
  expect tab.texts(css("tbody tr > *"))
    == ["1970-01-01 00:20:00", "1970-01-01 00:22:00", "2.00", "3", "490"]

  // The chart runs from 0 to 9,600 seconds, and from 12 to 539 counts.
  expect tab.attribute(css(".area .flagged"), "d") == "M125 93h0M131 93h0M138 93h0"
  expect range_of_a(tab) == "−5.0 °C to 30.0 °C"
  tab.click("Never mask this sensor")
  expect tab.is_visible(nothing_masked) and range_of_a(tab) == "−5.0 °C to 39.0 °C"
  tab.click("B")
  expect not tab.is_checked("Never mask this sensor")
}

test "a run of one sample is refused" {
  tab = open_with_a_run()
  set_rule(tab, "1", "0")
  expect tab.value("Least samples") == "8" and tab.is_visible(nothing_masked)
}
