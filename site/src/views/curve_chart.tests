import test_tabs { css }
import ../helpers { open_folded }

with test_tabs

test "one orbit can be picked out, and unfolding moves it to its place in time" {
  tab = open_folded()
  tab.type("Pick out an orbit", "Orbit 2")
  expect tab.attribute(css(".picked"), "d") == "M0 71h0M875 194h0"
  tab.click("Unfold")
  expect tab.attribute(css(".picked"), "style") == "transform: translateX(500px) scaleX(0.5);"
  expect tab.is_visible("1970-01-01 00:00:00 to 1970-01-01 01:20:00 UTC")
  tab.click("Refold")
  expect tab.attribute(css(".picked"), "style") == "transform: translateX(0px) scaleX(1);"
  tab.type("Pick out an orbit", "All orbits")
  expect tab.count(css(".picked")) == 0
}
