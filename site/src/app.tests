import test_tabs { css, open_tab }
import ./helpers { caption, place_of, ride_at }
import ./vector { at }

with test_tabs

test "the first table has a glass of water on it" {
  tab = open_tab("/")
  water = tab.attribute(css(".body.material-water"), "d")
  expect water == "M 197.0 370.0 L 403.0 370.0 L 382.4 574.0 L 217.6 574.0 Z"
  expect tab.count(css(".body")) == 2
}

test "on reaching the eye, the page draws the straw where it seems to be" {
  tab = open_tab("/")
  ride_at(tab, 80.0)
  expect caption(tab) == "Seen! The straw seems to be in the water, 1.6 cm from where it is."
  expect place_of(tab, ".ghost") == at(317.9, 483.2)
  tab.click("Aim again")
  expect tab.count(css(".ghost")) == 0
  ride_at(tab, 70.0)
  expect caption(tab) == "Missed. You hit the ceiling." and tab.count(css(".ghost")) == 0
}
