import test_tabs { open_tab, wait }
import ./helpers/reading { caption, place_of }

with test_tabs

test "a key that's let go inside a dialog doesn't go on steering" {
  tab = open_tab("/")
  tab.click("Launch")
  wait(100ms)
  tab.key_down("up")
  wait(1s)
  tab.press("t")
  tab.key_up("up")
  tab.press("escape")
  expect caption(tab) == "Paused."
  tab.click("Resume")
  wait(1s)
  expect tab.is_visible("Steered 3.0°")
}

test "the ride waits while the tables are being looked at" {
  tab = open_tab("/")
  tab.click("Launch")
  wait(1s)
  tab.click("Tables")
  waiting_at = place_of(tab, ".glint")
  wait(10s)
  tab.press("escape")
  expect caption(tab) == "Paused." and place_of(tab, ".glint") == waiting_at
}
