import test_tabs { css, open_tab, wait }
import ../helpers { caption, place_of }

with test_tabs

test "choosing a table in the middle of a ride abandons the ride" {
  tab = open_tab("/")
  tab.click("Launch")
  wait(1s)
  tab.click("Tables")
  tab.click("Neat Grenadine")
  expect tab.texts(css("h2")) == ["Table 4 Neat Grenadine"]
  expect tab.is_visible("0 boundaries") and tab.is_focused("Launch")
}

test "the ride waits while the tables are being looked at" {
  tab = open_tab("/")
  tab.click("Launch")
  wait(1s)
  tab.click("Tables")
  waiting_at = place_of(tab, ".glint")
  wait(10s)
  tab.press("escape")
  expect caption(tab) == "Paused." and place_of(tab, ".glint") == waiting_at
}
