// Buttons that are tapped while another finger is down.
import test_tabs { BrowserTab, css, wait }
import ./helpers { caption, finish_ride, phone, place_of, ride_at, stage, take_up }

with test_tabs

fn second_finger_taps(tab: BrowserTab, target: Str) {
  tab.finger_down(target, 20.0, 20.0, finger: 2)
  tab.finger_up(finger: 2)
}

test "Resume and Pause take a tap while another finger steers" {
  set_time_limit(120s)
  tab = phone(390, 844).open()
  ride_at(tab, 77.0)
  take_up(tab, 2.0)
  tab.finger_down("Steer right", 20.0, 20.0)
  second_finger_taps(tab, "Resume")
  expect tab.is_visible("Pause")
  finish_ride(tab)
  tab.finger_up()
  expect caption(tab).starts_with("Seen!") and tab.is_visible("4.5 s")
  expect tab.texts(css(".total")) == ["1 of 24"]

  wait(1s)
  for button in ["Aim again", "Launch"] { tab.tap(button) }
  tab.finger_down(stage(), 600.0, 300.0)
  wait(500ms)
  second_finger_taps(tab, "Pause")
  paused_at = place_of(tab, ".glint")
  expect caption(tab) == "Paused."
  tab.finger_up()
  wait(1s)
  expect caption(tab) == "Paused." and place_of(tab, ".glint") == paused_at
}

// Where the steering finger is, and whether it goes down first and comes up last.
data Grip { is_on_picture: Bool, is_down_first: Bool, is_up_last: Bool }

fn hold(tab: BrowserTab, is_on_picture: Bool) {
  if is_on_picture {
    tab.finger_down(stage(), 600.0, 560.0)
  } else {
    tab.finger_down("Steer right", 20.0, 20.0)
  }
}

fn tap_with_grip(tab: BrowserTab, target: Str, grip: Grip) {
  if grip.is_down_first { hold(tab, grip.is_on_picture) }
  tab.finger_down(target, 20.0, 20.0, finger: 2)
  if not grip.is_down_first { hold(tab, grip.is_on_picture) }
  for finger in if grip.is_up_last { [2, 1] } else { [1, 2] } { tab.finger_up(finger: finger) }
}

fn pause_on_straw(tab: BrowserTab) {
  tab.reload()
  for _ in 0..2 { tab.press("space") }
}

test "every button does just what one tap does, whatever another finger is doing" {
  set_time_limit(240s)
  tab = phone(390, 844).open()
  button = each("Resume", "Aim again", "Follow the glint", "Sound", "How to play", "Tables")
  pause_on_straw(tab)
  tab.tap(button)
  after_one_tap = tab.screen()
  if button == "Sound" { tab.tap(button) }
  for choice in 0..8 {
    pause_on_straw(tab)
    expect tab.screen() != after_one_tap
    grip = Grip {
      is_on_picture: choice % 2 == 0,
      is_down_first: choice % 4 < 2,
      is_up_last: choice < 4,
    }

    tap_with_grip(tab, button, grip)
    expect tab.screen() == after_one_tap
    if button == "Sound" { tab.tap(button) }
  }
}

test "a held finger goes on steering through any number of taps, and a slide off isn't one" {
  set_time_limit(120s)
  tab = phone(390, 844).open()
  for key in ["f", "space", "space"] { tab.press(key) }
  hold(tab, each(false, true))
  for seconds in 1..=3 {
    tab.finger_down("Resume", 20.0, 20.0, finger: 2)
    tab.finger_move("Resume", 20.0, 120.0, finger: 2)
    tab.finger_up(finger: 2)
    second_finger_taps(tab, "Resume")
    wait(600ms)
    second_finger_taps(tab, "Pause")
    wait(1s)
    expect tab.texts(css(".steered")) == ["Steered {(1.5 * F64(seconds)).to_fixed(1)}°"]
  }
}
