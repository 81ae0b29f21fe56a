import test_tabs { css, open_tab }

with test_tabs

test "the page opens on the example, and shows the sensor that's chosen" {
  tab = open_tab("/")
  expect tab.texts(css(".sensors strong"))
    == ["ARRAY", "BATTERY", "CAMERA", "RADIO", "STAR_TRACKER"]
  expect tab.count(css(".area .hatched")) == 0
  tab.click("CAMERA")
  expect tab.count(css(".area .hatched")) == 1
}
