import test_tabs { BrowserTab, css, open_tab, wait }
import ../helpers/playing { ride_at, set_aim, sit_at }
import ../helpers/reading { caption, trap_count }

with test_tabs

// The list draws only the rows that are in view, so this scrolls to the one that it picks.
fn count_at(tab: BrowserTab, boundary: Int) -> Text {
  for distance in [-2000.0, 32.0 * F64(boundary - 2)] {
    tab.scroll_by(css("#boundary-rows"), 0.0, distance)
  }

  tab.click("Go to boundary {boundary}")
  trap_count(tab)
}

test "the replay shows the count at each moment, until the glint gets out into the air" {
  set_time_limit(120s)
  tab = open_tab("/")
  sit_at(tab, "Neat Grenadine")
  ride_at(tab, 137.0)
  expect trap_count(tab) == "" and count_at(tab, 1) == ""
  for boundary in [2, 3, 4] { expect count_at(tab, boundary) == "1 of 10" }
  for boundary in [20, 21] { expect count_at(tab, boundary) == "9 of 10" }
  expect count_at(tab, 22) == ""
}

test "the count climbs through a ride, and reads 10 just when the glint is trapped" {
  set_time_limit(120s)
  tab = open_tab("/")
  tab.set_frame_rate(10)
  sit_at(tab, "The Round Carafe")
  set_aim(tab, 43.0)
  tab.click("Launch")
  while tab.is_visible("Pause") {
    // Every boundary but the first is a reflection.
    reflections = tab.count(css(".splash")) - 1
    expect reflections < 10
    expect trap_count(tab) == if reflections > 0 { "{reflections} of 10" } else { "" }
    wait(100ms)
  }

  expect caption(tab).starts_with("Trapped!") and tab.is_visible("11 boundaries")
  expect tab.texts(css(".trap-warning")) == ["Reflections toward being trapped: 10 of 10"]
  expect tab.bounding_box(css(".trap-warning")).overlaps(tab.bounding_box(css(".stage")))
  expect count_at(tab, 5) == "4 of 10" and count_at(tab, 11) == "10 of 10"
  tab.click("Aim again")
  expect trap_count(tab) == ""
}
