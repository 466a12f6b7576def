// Buttons that are tapped while another finger is down.
import test_tabs { BrowserTab, css, wait }
import ./helpers { caption, finish_ride, phone, place_of, ride_at, stage, take_up }

with test_tabs

fn second_finger_taps(tab: BrowserTab, target: Str) {
  tab.finger_down(target, 20.0, 20.0, finger: 2)
  tab.finger_up(finger: 2)
}

test "Resume and Pause take a tap while another finger steers" {
  set_time_limit(120s)
  tab = phone(390, 844).open()
  ride_at(tab, 77.0)
  take_up(tab, 2.0)
  tab.finger_down("Steer right", 20.0, 20.0)
  second_finger_taps(tab, "Resume")
  expect tab.is_visible("Pause")
  finish_ride(tab)
  tab.finger_up()
  expect caption(tab).starts_with("Seen!") and tab.is_visible("4.5 s")
  expect tab.texts(css(".total")) == ["1 of 24"]

  wait(1s)
  for button in ["Aim again", "Launch"] { tab.tap(button) }
  tab.finger_down(stage(), 600.0, 300.0)
  wait(500ms)
  second_finger_taps(tab, "Pause")
  paused_at = place_of(tab, ".glint")
  expect caption(tab) == "Paused."
  tab.finger_up()
  wait(1s)
  expect caption(tab) == "Paused." and place_of(tab, ".glint") == paused_at
}
