import test_tabs { css, open_tab }

with test_tabs

test "the first table has a glass of water on it" {
  tab = open_tab("/")
  water = tab.attribute(css(".body.material-water"), "d")
  expect water == "M 197.0 370.0 L 403.0 370.0 L 382.4 574.0 L 217.6 574.0 Z"
  expect tab.count(css(".body")) == 2
}
