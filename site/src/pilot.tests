import random
import test_tabs { BrowserTab, css, open_tab, wait }
import ./helpers/playing { finish_ride, ride_at, set_aim }
import ./helpers/reading { aim_shown, caption, place_of, stage, steered }

with test_tabs

test "the keys and the buttons move the aim, which wraps round at the bottom" {
  tab = open_tab("/")
  tab.press("right")
  expect aim_shown(tab) == "75.5°"
  tab.press("shift+up")
  expect aim_shown(tab) == "70.5°"
  tab.click("Aim anticlockwise")
  expect aim_shown(tab) == "70.0°"
  tab.type(css("input[aria-label=Aim]"), "180")
  tab.click("Aim clockwise")
  expect aim_shown(tab) == "-179.5°"
}

test "dragging aims at the pointer, and hovering doesn't" {
  tab = open_tab("/")
  tab.point_at(stage(), 585.7, 180.0)
  expect aim_shown(tab) == "75.0°"
  tab.pointer_down()
  expect aim_shown(tab) == "45.0°"
  tab.point_at(stage(), 900.0, 480.0)
  tab.pointer_up()
  tab.point_at(stage(), 300.0, 100.0)
  expect aim_shown(tab) == "90.0°"
}

test "aiming straight at the eye misses, and allowing for the bend doesn't" {
  tab = open_tab("/")
  ride_at(tab, 75.0)
  expect caption(tab).starts_with("Missed.")
  tab.click("Aim again")
  ride_at(tab, 80.0)
  expect caption(tab).starts_with("Seen!")
}

test "steering saves a near miss, and leaves the aim alone" {
  tab = open_tab("/")
  tab.click("Launch")
  wait(100ms)
  tab.key_down("down")
  wait(2s)
  tab.key_up("down")
  wait(200ms)
  expect steered(tab) == "Steered 6.0°"
  finish_ride(tab)
  expect caption(tab).starts_with("Seen!")
  tab.click("Aim again")
  expect aim_shown(tab) == "75.0°"
}

test "two keys steer no harder than one, and opposite keys cancel" {
  tab = open_tab("/")
  tab.click("Launch")
  wait(100ms)
  tab.key_down("up")
  tab.key_down("left")
  wait(1s)
  expect steered(tab) == "Steered 3.0°"
  tab.key_up("up")
  tab.key_down("right")
  wait(1s)
  expect steered(tab) == "Steered 3.0°"
}

test "Space launches and pauses, and a paused glint stays where it is" {
  tab = open_tab("/")
  tab.press("space")
  wait(1s)
  tab.press("space")
  paused_at = place_of(tab, ".glint")
  wait(2s)
  expect caption(tab) == "Paused." and place_of(tab, ".glint") == paused_at
  tab.press("space")
  wait(500ms)
  expect place_of(tab, ".glint").x > paused_at.x + 50.0
}

test "a steering button that's still held when the ride ends doesn't steer the next one" {
  tab = open_tab("/")
  tab.set_frame_rate(10)
  tab.click("Launch")
  wait(100ms)
  tab.point_at("Steer left", 5.0, 5.0)
  tab.pointer_down()
  wait(1s)
  expect steered(tab) == "Steered 3.0°"
  finish_ride(tab)
  tab.pointer_up()
  tab.click("Aim again")
  tab.click("Launch")
  wait(1s)
  expect steered(tab) == "Steered 0.0°"
}

test "a finger on the picture steers until the touch is canceled" {
  tab = open_tab("/")
  tab.click("Launch")
  wait(100ms)
  tab.finger_down(stage(), 300.0, 250.0)
  wait(1s)
  tab.cancel_touch()
  wait(1s)
  expect steered(tab) == "Steered 3.0°"
}

test "straight up is never a negative aim" {
  tab = open_tab("/")
  tab.point_at(stage(), 285.0, 100.0)
  tab.pointer_down()
  expect aim_shown(tab) == "0.0°"
}

test "rolling from one steering button to the other keeps steering" {
  tab = open_tab("/")
  tab.click("Launch")
  tab.finger_down("Steer left", 5.0, 5.0, finger: 1)
  tab.finger_down("Steer right", 5.0, 5.0, finger: 2)
  tab.finger_up(finger: 1)
  expect tab.attribute("Steer right", "aria-pressed") == "true"
  tab.finger_up(finger: 2)
  expect tab.attribute("Steer right", "aria-pressed") == "false"
}

test "an arrow key that's still held when the ride ends doesn't scroll the page" {
  tab = open_tab("/")
  tab.set_frame_rate(10)
  tab.resize(800, 600)
  set_aim(tab, 180.0)
  tab.click("Launch")
  tab.key_down("down")
  finish_ride(tab)
  top = tab.bounding_box(stage()).y
  for _ in 0..10 { tab.key_repeat("down") }
  wait(1s)
  expect tab.bounding_box(stage()).y == top
}

test "an arrow key that's part of a browser's shortcut is left to the browser" {
  tab = open_tab("/")
  tab.press(each("ctrl+right", "alt+up", "meta+down"))
  expect aim_shown(tab) == "75.0°"
}

test "two keys and a button together steer no harder than one" {
  tab = open_tab("/")
  tab.set_frame_rate(10)
  tab.click("Launch")
  tab.key_down("down")
  tab.key_down("right")
  tab.point_at("Steer right", 5.0, 5.0)
  tab.pointer_down()
  wait(1s)
  expect steered(tab) == "Steered 3.0°"
}

test "a finger that's still down goes on steering when another is lifted" {
  tab = open_tab("/")
  tab.set_frame_rate(10)
  tab.click("Launch")
  if each(true, false) {
    tab.finger_down("Steer left", 5.0, 5.0, finger: 1)
    tab.finger_down("Steer right", 5.0, 5.0, finger: 2)
  } else {
    tab.finger_down(stage(), 300.0, 250.0, finger: 1)
    tab.finger_down(stage(), 400.0, 560.0, finger: 2)
  }

  tab.finger_up(finger: 2)
  wait(1s)
  expect steered(tab) == "Steered 3.0°" and tab.attribute("Steer left", "aria-pressed") == "true"
}

test "a drag goes on aiming after a second finger has come and gone" {
  tab = open_tab("/")
  tab.finger_down(stage(), 585.7, 180.0, finger: 1)
  tab.finger_down(stage(), 900.0, 480.0, finger: 2)
  tab.finger_move(stage(), 485.7, 280.0, finger: 1)
  expect aim_shown(tab) == "90.0°"
  tab.finger_up(finger: 2)
  tab.finger_move(stage(), 585.7, 180.0, finger: 1)
  expect aim_shown(tab) == "45.0°"
}

table Touchable | is_on_picture: Bool | button: Str {
  left_button   | false               | "Steer left"
  right_button  | false               | "Steer right"
  above         | true                | "Steer left"
  below         | true                | "Steer right"
}

// This puts the finger down there, or lifts it if it's down already.
data Touch { finger: Int, place: Touchable }

fn put_down(tab: BrowserTab, touch: Touch) {
  match touch.place {
    :above => tab.finger_down(stage(), 600.0, 200.0, finger: touch.finger)
    :below => tab.finger_down(stage(), 600.0, 560.0, finger: touch.finger)
    else => tab.finger_down(touch.place.button, 5.0, 5.0, finger: touch.finger)
  }
}

test "only the fingers that are down steer: the latest on the picture, or else on a button" {
  set_time_limit(120s)
  tab = open_tab("/")
  tab.set_frame_rate(10)
  for key in ["f", "space", "space"] { tab.press(key) }
  var down = List<Touch>(), dice = random.new(1)
  for _ in 0..200 {
    touch = Touch { finger: dice.below(3) + 1, place: Touchable.all[dice.below(4)] }
    if down.find_where(other => other.finger == touch.finger) is some(position) {
      tab.finger_up(finger: touch.finger)
      _ = down.remove(position)
    } else {
      put_down(tab, touch)
      down.push(touch)
    }

    leader = down.last_where(other => other.place.is_on_picture) else down.last()
    for button in ["Steer left", "Steer right"] {
      expect tab.attribute(button, "aria-pressed") == "{leader?.place.button == button}"
    }
  }
}
