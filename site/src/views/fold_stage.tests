import test_tabs { BrowserTab, css }
import ../helpers { go_to, open_folded }

with test_tabs

fn readout(tab: BrowserTab) -> Text { tab.texts(css(".readout p, .readout dd")).join(" | ") }

test "each slice reads back as it was worked out by hand" {
  tab = open_folded()
  expected = [
    "0.00 to 10.00 min, 3 samples | 10.0 °C | 12.0 °C | 30.0 °C",
    "10.00 to 20.00 min, 1 sample | −5.0 °C | −5.0 °C | −5.0 °C",
    "20.00 to 30.00 min, 0 samples | – | – | –",
    "30.00 to 40.00 min, 2 samples | 20.0 °C | 22.5 °C | 25.0 °C",
  ]
  for slice, text in expected {
    tab.type("Slice", "{slice + 1}")
    expect readout(tab) == text
  }

  // The cursor is in the last slice, which is about to stop existing.
  tab.type("Slices", "1")
  tab.press("enter")
  expect readout(tab) == "0.00 to 40.00 min, 6 samples | −5.0 °C | 16.0 °C | 30.0 °C"
}

test "the chart draws the medians, the gap and the shadow, and follows the pointer" {
  tab = open_folded()

  // The chart runs from -7.917 to 32.917 °C.
  expect tab.attribute(css(".area .median"), "d")
    == "M0 512L125 512L375 929L500 929M750 255L875 255L1000 255"
  expect tab.attribute(css(".area .hatched"), "style") == "left: 50%; width: 25%;"
  expect tab.attribute(css(".area .shadow"), "style") == "left: 0%; width: 25%;"
  tab.point_at(css(".area"), tab.bounding_box(css(".area")).width * 0.8, 20.0)
  expect tab.value("Slice") == "4"
}

test "the page says when a curve may be clipped, and why there's none" {
  tab = open_folded()
  expect tab.has_text(css(".caveat"), "1 sample fell outside the calibration table")
  tab.click("B")
  expect tab.is_visible(
    "B has no curve, since all its samples were dropped: no usable calibration table."
  )
}

test "the slices can be changed at a sensor that has no curve" {
  tab = open_folded()
  tab.click("B")
  tab.type("Slices", "1")
  tab.press("enter")
  tab.click("A")
  expect readout(tab) == "0.00 to 40.00 min, 6 samples | −5.0 °C | 16.0 °C | 30.0 °C"
}

test "the dial leaves the empty slice out, and its satellite is at the cursor" {
  tab = open_folded()
  expect tab.count(css(".dial .arc")) == 3
  tab.type("Slice", "1")
  expect tab.attribute(css(".satellite"), "transform") == "rotate(180) translate(78 0)"
}

fn open_with_model(text: Str) -> BrowserTab {
  tab = open_folded()
  go_to(tab, "Paste")
  tab.click("Thermal model")
  tab.paste("Predicted temperatures", text)
  go_to(tab, "Fold")
  tab
}

// At 5, 15 and 35 minutes, the model says 5, 15 and 35 °C, and the medians are 12, -5 and 22.5 °C.
test "a model is drawn, and compared in the slices that have samples" {
  tab = open_with_model("A,0,0\nA,40,40")
  expect tab.texts(css(".comparison b")) == ["−8.500 °C", "14.204 °C", "−20.000 °C"]
  expect tab.has_text(css(".comparison"), "over 3 slices")
    and tab.has_text(css(".comparison"), "at 15.00 min")

  // The chart grows to hold the model, and runs from -8.75 to 43.75 °C.
  expect tab.attribute(css(".area .model"), "d") == "M0 833L1000 71"
}

test "a model isn't extrapolated either" {
  tab = open_with_model("A,0,0\nA,7.5,7.5")
  expect tab.texts(css(".comparison b")) == ["+7.000 °C", "7.000 °C", "+7.000 °C"]
}

test "the dial is colored by the medians, and marks the entry at the edge of the shadow" {
  tab = open_folded()
  for color in ["230 226 205", "45 95 200", "246 148 75"] {
    expect tab.count(css(".dial .arc[stroke='rgb({color})']")) == 1
  }

  expect tab.attribute(css(".dial g:has(.entry)"), "transform") == "rotate(225)"
}

test "the axes' labels sit at their values" {
  tab = open_folded()
  area = tab.bounding_box(css(".area"))
  hot = tab.bounding_box(css(".y-labels span", text: "30"))
  early = tab.bounding_box(css(".x-labels span", text: "10"))
  expect (hot.y + hot.height / 2.0 - (area.y + area.height / 14.0)).abs() < 1.0
  expect (early.x + early.width / 2.0 - (area.x + area.width / 4.0)).abs() < 1.0
}
