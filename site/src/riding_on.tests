// Ride from here, as a player uses it. taking_up.tests has the rules alone.
import test_tabs { BrowserTab, css, open_tab, wait }
import ./helpers/playing {
  arrange, finish_ride, ride_at, ride_merry_go_round, set_aim, sit_at, take_up,
}
import ./helpers/reading {
  aim_shown, all_rows, caption, cells, count, path_of, place_of, star_total, steered, trap_count,
}
import ./vector

with test_tabs

const wall = "Missed. You hit the wall."
const guest = "Missed. You hit the guest, but not the eye."

fn old_trails(tab: BrowserTab) -> Int { tab.count(css(".old-trail")) }

fn centimeters_off(tab: BrowserTab, whereabouts: Str) -> F64 {
  text = caption(tab)
  figure = text.strip_prefix("Seen! The straw seems to be {whereabouts}, ")
  figure?.strip_suffix(" cm from where it is.")?.to_float() else panic("it says {text}")
}

fn after_ride_at(aim: F64) -> BrowserTab {
  tab = open_tab("/")
  ride_at(tab, aim)
  tab
}

fn leave_alone(tab: BrowserTab) {
  tab.press("space")
  finish_ride(tab)
}

// It holds that arrow key until the ride ends.
fn resume_steering(tab: BrowserTab, key: Str) {
  tab.key_down(key)
  tab.click("Resume")
  finish_ride(tab)
  tab.key_up(key)
}

test "a miss is taken up where the replay shows it, and steered into the eye" {
  tab = after_ride_at(77.0)
  expect caption(tab) == wall and tab.is_visible("5.9 s") and not tab.is_visible("Ride from here")
  given_up = path_of(tab, ".trail")
  tab.type("Moment of the replay", "2")
  (place, so_far) = (place_of(tab, ".glint"), path_of(tab, ".trail"))
  tab.click("Ride from here")
  wait(1s)
  expect caption(tab) == "Paused." and steered(tab) == "Steered 0.0°" and tab.is_focused("Resume")
  expect place_of(tab, ".glint") == place and path_of(tab, ".trail") == so_far
  expect old_trails(tab) == 1 and path_of(tab, ".old-trail") == given_up
  resume_steering(tab, "right")
  expect centimeters_off(tab, "in the water").round() == 3.0
  expect tab.is_visible("4.5 s") and star_total(tab) == "1 of 24"

  // Its replay begins at the straw.
  tab.type("Moment of the replay", "0")
  expect place_of(tab, ".glint") == vector.at(285.7, 480.0)
  tab.click("Aim again")
  expect aim_shown(tab) == "77.0°" and old_trails(tab) == 2
}

test "a ride can be taken up again and again, and leaves three old trails at most" {
  tab = after_ride_at(77.0)
  (place, rows) = (place_of(tab, ".glint"), cells(tab))
  take_up(tab, 2.0)
  leave_alone(tab)
  expect caption(tab) == wall and place_of(tab, ".glint") == place and tab.is_visible("5.9 s")
  expect cells(tab) == rows
  take_up(tab, 3.0)
  resume_steering(tab, "right")
  expect caption(tab) == wall
  take_up(tab, 2.0)
  expect old_trails(tab) == 3
  resume_steering(tab, "right")
  expect caption(tab).starts_with("Seen!")
  take_up(tab, 3.0)
  expect old_trails(tab) == 3
}

test "steering from before the moment still counts" {
  tab = after_ride_at(78.0)
  expect caption(tab) == guest
  take_up(tab, 1.0)
  resume_steering(tab, "right")
  expect caption(tab) == guest
  take_up(tab, 2.0)
  expect steered(tab) == "Steered 3.0°"
  leave_alone(tab)
  expect caption(tab) == "Seen! The straw seems to be in the water, 1.5 cm from where it is."
  expect tab.is_visible("4.5 s") and star_total(tab) == "1 of 24"
}

test "steering from after the moment doesn't count" {
  tab = open_tab("/")
  tab.set_frame_rate(10)
  set_aim(tab, 80.0)
  tab.click("Launch")
  wait(2s)
  tab.key_down("right")
  finish_ride(tab)
  tab.key_up("right")
  expect caption(tab) == guest
  take_up(tab, 1.5)
  expect steered(tab) == "Steered 0.0°"
  leave_alone(tab)
  expect caption(tab) == "Seen! The straw seems to be in the water, 1.6 cm from where it is."
  expect star_total(tab) == "2 of 24"
}

test "no star is taken back, and a ride that's taken up can win the one for steering" {
  tab = after_ride_at(80.0)
  expect caption(tab).starts_with("Seen!") and star_total(tab) == "2 of 24"
  take_up(tab, 2.0)
  resume_steering(tab, "right")
  expect caption(tab) == guest and star_total(tab) == "2 of 24"
  tab.click("Aim again")
  ride_at(tab, 83.0)
  expect caption(tab) == guest
  take_up(tab, 1.0)
  resume_steering(tab, "left")
  expect caption(tab).starts_with("Seen!") and star_total(tab) == "3 of 24"
  take_up(tab, 4.45)
  expect steered(tab) == "Steered 10.5°"
}

test "at a shared table it puts the hint away, and changes neither the count nor the stars" {
  tab = open_tab("/#table=water,31_block,wood,12,70,22,0_prism,crystal,16,66,44,0_end")
  ride_at(tab, 34.5)
  expect caption(tab) == guest and tab.is_visible("5.9 s")
  tab.click("Hint")
  expect tab.count(css(".hint-fan")) == 1
  take_up(tab, 4.3)
  expect tab.count(css(".hint-fan")) == 0 and caption(tab) == "Paused."
  resume_steering(tab, "right")
  expect centimeters_off(tab, "on the ceiling").round() == 24.0
  expect count(tab) == 3 and star_total(tab) == "0 of 24"
}

test "G takes up a replay that's playing, and the ride stays there" {
  tab = after_ride_at(77.0)
  tab.type("Moment of the replay", "2")
  tab.click(css("button", text: "Replay"))
  wait(1s)
  expect tab.is_visible("3.0 s") and tab.is_visible("Ride from here")
  place = place_of(tab, ".glint")
  tab.press("g")
  wait(2s)
  expect caption(tab) == "Paused." and place_of(tab, ".glint") == place
  leave_alone(tab)
  expect caption(tab) == wall and tab.is_visible("5.9 s") and not tab.is_visible("Stop")
}

fn check_g_does_nothing(tab: BrowserTab) {
  tab.focus("Tables")
  before = tab.screen()
  tab.press("g")
  expect tab.screen() == before
    and tab.is_focused("Tables")
    and not tab.is_visible("Ride from here")
}

test "G does nothing while aiming, riding, paused or arranging, or at the end of a ride" {
  tab = arrange()
  tab.set_frame_rate(10)
  check_g_does_nothing(tab)
  for button in ["Done", "Launch", "Pause", "Resume"] {
    tab.click(button)
    wait(500ms)
    check_g_does_nothing(tab)
  }

  finish_ride(tab)
  check_g_does_nothing(tab)

  // Nor does it once a replay has come back to the end.
  tab.press("r")
  wait(7s)
  check_g_does_nothing(tab)
}

test "How to play gives the key, which does nothing while a dialog is open" {
  tab = after_ride_at(77.0)
  tab.type("Moment of the replay", "2")
  tab.click("How to play")
  expect tab.has_text(css("dialog dl"), "Ride from here") and tab.texts(css("dialog kbd")).has("G")
  for key in ["g", "escape", "t", "g", "escape"] { tab.press(key) }
  expect caption(tab) == wall and tab.is_visible("2.0 s")
  tab.press("g")
  expect caption(tab) == "Paused."
}

test "a steering button that was down when the ride ended doesn't steer the next try" {
  tab = open_tab("/")
  tab.set_frame_rate(10)
  tab.click("Launch")
  tab.point_at("Steer left", 5.0, 5.0)
  tab.pointer_down()
  finish_ride(tab)
  tab.pointer_up()
  take_up(tab, 0.0)
  tab.press("space")
  wait(1s)
  expect steered(tab) == "Steered 0.0°" and tab.is_visible("Pause")
}

test "Space sets off a ride that was taken up by a click, by G on the slider, or by Space" {
  tab = after_ride_at(77.0)
  tab.press_in("Moment of the replay", "home")
  match each("click", "g", "space") {
    "click" => tab.click("Ride from here")
    "g" => tab.press("g")
    else => for key in ["tab", "space"] { tab.press(key) }
  }

  expect caption(tab) == "Paused." and tab.is_visible("0 boundaries")
  tab.press("space")
  expect tab.is_visible("Pause")
}

test "a trapped ride is taken up at a row of the list, with its reflections so far" {
  set_time_limit(120s)
  tab = open_tab("/")
  sit_at(tab, "The Round Carafe")
  ride_at(tab, 43.0)
  rows = all_rows(tab)

  // The last row is the end of the ride.
  tab.click("Go to boundary 11")
  expect not tab.is_visible("Ride from here")
  tab.click("Go to boundary 5")
  tab.press("g")
  expect caption(tab) == "Paused." and all_rows(tab) == rows[..5]
  expect trap_count(tab) == "4 of 10"
  leave_alone(tab)
  expect caption(tab).starts_with("Trapped!") and all_rows(tab) == rows
}

test "a ride of two minutes is taken up far from either end, and its list goes on from there" {
  set_time_limit(240s)
  tab = ride_merry_go_round()
  ending = caption(tab)
  take_up(tab, 100.0)
  wait(500ms)
  list = tab.bounding_box(css("#boundary-rows"))
  expect tab.bounding_box(css("#boundary-rows [aria-current]")).overlaps(list)
  expect tab.is_visible("{tab.count(css(".splash"))} boundaries")
  tab.press("space")
  wait(31s)
  expect ending.starts_with("Seen!") and caption(tab) == ending and tab.is_visible("219 boundaries")
}

test "the button fits a phone, and the slider stays under the finger as it comes and goes" {
  set_time_limit(120s)
  (width, height) = each((320, 640), (390, 800), (667, 375), (844, 390))
  tab = open_tab("/")
  tab.resize(width, height)
  slider = "Moment of the replay"

  // These have the shortest and the longest of the buttons that go with it.
  for (title, aim) in [("Tap Water", 180.0), ("The Proposal", 72.0)] {
    sit_at(tab, title)
    ride_at(tab, aim)
    tab.focus(slider)
    (track, bar) = (tab.bounding_box(slider), tab.bounding_box(css(".controls")))
    tab.finger_down(slider, track.width - 4.0, track.height / 2.0)
    for share in [0.5, 1.0, 0.0] {
      tab.finger_move(slider, track.width * share, track.height / 2.0)
      expect tab.is_visible("Ride from here") == (share < 1.0)
      expect tab.bounding_box(slider) == track and tab.bounding_box(css(".controls")) == bar
    }

    tab.finger_up()
    tab.press("r")
    expect tab.is_visible("Stop") and tab.bounding_box(slider) == track
    for part in ["html", ".controls", ".ride-on", "#proceed", ".controls > :last-child"] {
      expect not tab.overflows_horizontally(css(part))
    }

    picture = tab.bounding_box(css(".stage"))
    tab.tap("Ride from here")
    expect caption(tab) == "Paused." and tab.bounding_box(css(".stage")) == picture
  }
}
