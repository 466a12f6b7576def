import test_tabs { css, open_tab, wait }
import ./helpers/playing { finish_ride, ride_at }

with test_tabs

test "the keys replay a ride, aim again and move on" {
  tab = open_tab("/")
  ride_at(tab, 80.0)
  tab.press("r")
  expect tab.is_visible("Stop")
  tab.press("a")
  expect tab.is_focused("Launch")
  tab.press("n")
  expect tab.texts(css("h2")) == ["Table 2 The Round Carafe"]
}

test "asking for a replay in the middle of a ride does nothing, then or later" {
  tab = open_tab("/")
  tab.set_frame_rate(10)
  tab.click("Launch")
  wait(500ms)
  tab.press("r")
  finish_ride(tab)
  expect tab.count(css(".splash")) == 2 and not tab.is_visible("Stop")
}

test "Arrange puts the focus just before the fields" {
  tab = playing.arrange()
  tab.press("tab")
  expect tab.is_focused("Add ball")
}
