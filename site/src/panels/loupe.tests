import test_tabs { BrowserTab, css, open_tab, wait }
import ../helpers/playing { ride_at, set_aim, sit_at }
import ../helpers/reading { path_of }
import ../helpers/screens { is_inside, phone }

with test_tabs

fn readings(tab: BrowserTab) -> List<Text> { tab.texts(css(".readings p")) }

test "while aiming, the loupe tells whether the first boundary will let the light through" {
  tab = open_tab("/")
  set_aim(tab, 30.0)
  expect readings(tab) == [
    "Water → Air",
    "Comes in at 30.0°",
    "Bends to 41.7°",
    "Only light within the bright wedge, under 48.8°, gets through.",
  ]

  // The ray comes from 80 away at 30 degrees, and leaves for 72 at 41.7.
  expect tab.attribute(css(".loupe .ray"), "d") == "M -40.0 69.3 L 0.0 0.0 L 47.9 -53.8"
  expect tab.attribute(css(".way-through"), "d") == "M 0 0 L 60.2 52.7 A 80 80 0 0 1 -60.2 52.7 Z"
  set_aim(tab, 80.0)
  expect readings(tab) == [
    "Water → Glass",
    "Comes in at 15.7°",
    "Bends to 13.7°",
    "Glass is denser, so light gets in at any angle.",
  ]
}

test "the loupe gives the speed in whatever the glint is in" {
  tab = open_tab("/")
  expect tab.is_visible("In water, at 75% speed")
  tab.click("Launch")
  wait(1500ms)
  expect tab.is_visible("In air, at 100% speed") and tab.is_visible("There's none close ahead.")
}

test "during a ride, the loupe moves on to the next boundary once one has been met" {
  tab = open_tab("/")
  tab.set_frame_rate(10)
  set_aim(tab, 80.0)
  tab.click("Launch")
  wait(800ms)
  expect readings(tab)[..2] == ["Water → Glass", "Comes in at 15.7°"]
  wait(100ms)
  expect readings(tab)[..2] == ["Glass → Air", "Comes in at 13.7°"]
}

test "in a replay, the loupe shows the boundary that was chosen" {
  tab = open_tab("/")
  ride_at(tab, 80.0)
  expect readings(tab)[..3] == ["Glass → Air", "Comes in at 13.7°", "Bends to 21.2°"]
  tab.click("Go to boundary 1")
  expect readings(tab)[0] == "Water → Glass" and tab.is_visible("In glass, at 66% speed")
}

test "the loupe shows a shallow approach coming back on the side that it came from" {
  tab = open_tab("/")
  sit_at(tab, "Neat Grenadine")
  expect readings(tab) == [
    "Syrup → Air",
    "Comes in at 45.0°",
    "Reflects",
    "Only light within the bright wedge, under 42.2°, gets through.",
  ]

  // The surface is level, with syrup in the half of the lens below it and air in the half above.
  expect path_of(tab, ".loupe .ray") == "M -56.6 56.6 L 0.0 0.0 L 50.9 50.9"
  expect path_of(tab, ".loupe .surface") == "M -80.0 0.0 L 80.0 0.0"
  expect path_of(tab, ".loupe .normal") == "M 0.0 80.0 L 0.0 -80.0"
  expect path_of(tab, ".side.material-syrup") == "M 0 0 L 80.0 0.0 A 80 80 0 0 1 -80.0 0.0 Z"
  expect path_of(tab, ".side.material-air") == "M 0 0 L -80.0 0.0 A 80 80 0 0 1 80.0 0.0 Z"
}

test "at any width, the loupe's words are clear of its heading and its edges" {
  set_time_limit(120s)
  tab = phone(320, 568).open("/#table=water,31_block,diamond,8,60,20,0_block,crystal,8,68,20,0_end")
  ride_at(tab, 80.0)
  for width in [320, 340, 360, 390, 1280] {
    tab.resize(width, 568)
    for boundary in 1..=5 {
      tab.click("Go to boundary {boundary}")
      words = tab.bounding_box(css(".readings"))
      expect is_inside(words, tab.bounding_box(css(".closeup")))
    }
  }
}
