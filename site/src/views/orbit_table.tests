import test_tabs { css }
import ../helpers { open_folded }

with test_tabs

test "each orbit has its entry, its length and its own samples" {
  tab = open_folded()
  expect tab.is_visible("2 of 3 orbits folded")
  expect tab.texts(css("tbody tr > :nth-child(2)"))[1] == "1970-01-01 00:40:00"
  expect tab.texts(css("tbody tr > :nth-child(3)"))
    == ["40.0 min", "40.0 min", "irregular 80.0 min"]
  expect tab.texts(css("tbody tr > :nth-child(4)")) == ["4", "2", "0"]
  hottest = css("tbody tr:nth-child(2) path[fill='rgb(215 60 35)']")
  expect tab.attribute(hottest, "d") == "M0 0h1v1h-1Z"
}

test "orbits can be left out and put back, and that's remembered" {
  tab = open_folded()
  tab.click("Fold orbit 1")
  expect tab.texts(css(".sensors small"))[0] == "25.0 °C to 30.0 °C"
  tab.click("Fold orbit 2")
  expect tab.texts(css(".sensors small"))[0] == "Nothing kept"
  tab.click("Fold orbit 3")
  tab.reload()
  expect tab.texts(css(".sensors small"))[0] == "1.1 °C to 1.1 °C"
}
