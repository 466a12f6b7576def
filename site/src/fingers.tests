// Buttons that are tapped while another finger is down.
import test_tabs { BrowserTab, css, wait }
import ./helpers/playing { finish_ride, ride_at, take_up }
import ./helpers/reading { caption, place_of, stage }
import ./helpers/screens { phone }

with test_tabs

fn second_finger_taps(tab: BrowserTab, target: Str) {
  tab.finger_down(target, 20.0, 20.0, finger: 2)
  tab.finger_up(finger: 2)
}

test "Resume and Pause take a tap while another finger steers" {
  set_time_limit(120s)
  tab = phone(390, 844).open()
  ride_at(tab, 77.0)
  take_up(tab, 2.0)
  tab.finger_down("Steer right", 20.0, 20.0)
  second_finger_taps(tab, "Resume")
  expect tab.is_visible("Pause")
  finish_ride(tab)
  tab.finger_up()
  expect caption(tab).starts_with("Seen!") and tab.is_visible("4.5 s")
  expect tab.texts(css(".total")) == ["1 of 24"]

  wait(1s)
  for button in ["Aim again", "Launch"] { tab.tap(button) }
  tab.finger_down(stage(), 600.0, 300.0)
  wait(500ms)
  second_finger_taps(tab, "Pause")
  paused_at = place_of(tab, ".glint")
  expect caption(tab) == "Paused."
  tab.finger_up()
  wait(1s)
  expect caption(tab) == "Paused." and place_of(tab, ".glint") == paused_at
}

// Where the steering finger is, and whether it goes down first and comes up last.
data Grip { is_on_picture: Bool, is_down_first: Bool, is_up_last: Bool }

fn put_steering_finger_down(tab: BrowserTab, is_on_picture: Bool) {
  if is_on_picture {
    tab.finger_down(stage(), 600.0, 560.0)
  } else {
    tab.finger_down("Steer right", 20.0, 20.0)
  }
}

fn tap_with_grip(tab: BrowserTab, target: Str, grip: Grip) {
  if grip.is_down_first { put_steering_finger_down(tab, grip.is_on_picture) }
  tab.finger_down(target, 20.0, 20.0, finger: 2)
  if not grip.is_down_first { put_steering_finger_down(tab, grip.is_on_picture) }
  for finger in if grip.is_up_last { [2, 1] } else { [1, 2] } { tab.finger_up(finger: finger) }
}

fn pause_on_straw() -> BrowserTab {
  tab = phone(390, 844).open()
  for key in ["f", "space", "space"] { tab.press(key) }
  tab
}

// Each button that's on show in a ride, and those that take it back.
const buttons: List<(Text, List<Text>)> = [
  ("Resume", ["Pause"]),
  ("Aim again", ["Launch", "Pause"]),
  ("Follow the glint", ["Follow the glint"]),
  ("Sound", ["Sound"]),
  ("How to play", ["Close"]),
  ("Tables", ["Close"]),
]

test "every button does just what one tap does, whatever another finger is doing" {
  set_time_limit(240s)
  (button, way_back) = buttons[each(0..buttons.size)]
  tab = pause_on_straw()
  before = tab.screen()
  tab.tap(button)
  after_one_tap = tab.screen()
  for choice in 0..8 {
    // Close comes up just where Tables was, and a tap that's too soon would count as a double one.
    if tab.is_visible("Close") { wait(1s) }
    for other in way_back { tab.tap(other) }
    wait(1s)
    expect tab.screen() == before and before != after_one_tap
    (is_on_picture, is_down_first, is_up_last) = (choice % 2 == 0, choice % 4 < 2, choice < 4)
    tap_with_grip(tab, button, Grip { is_on_picture, is_down_first, is_up_last })
    expect tab.screen() == after_one_tap
  }
}

test "a held finger goes on steering through any number of taps, and a slide off isn't one" {
  set_time_limit(120s)
  tab = pause_on_straw()
  put_steering_finger_down(tab, each(false, true))
  for steered in ["1.8", "3.6", "5.4"] {
    tab.finger_down("Resume", 20.0, 20.0, finger: 2)
    tab.finger_move("Resume", 20.0, 120.0, finger: 2)
    tab.finger_up(finger: 2)
    second_finger_taps(tab, "Resume")
    wait(600ms)
    second_finger_taps(tab, "Pause")
    wait(1s)
    expect tab.texts(css(".steered")) == ["Steered {steered}°"]
  }
}
