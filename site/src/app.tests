import test_tabs { css, open_tab }

with test_tabs

test "the first screen draws both paths through the holes that they pass" {
  tab = open_tab("/")
  expect tab.attribute(css(".compared.side-a"), "points")
    == "112.5,362.5 562.5,362.5 562.5,237.5 687.5,237.5"
  expect tab.attribute(css(".compared.side-b"), "points")
    == "112.5,362.5 237.5,362.5 237.5,62.5 517.5,62.5 517.5,112.5 337.5,112.5 337.5,237.5 687.5,237.5"
  expect tab.count(css(".beams polyline")) == 4 and tab.count(css(".end-mark")) == 2
}
