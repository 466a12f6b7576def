import test_tabs { css, open_tab, wait }
import ./helpers/playing { ride_at }
import ./helpers/reading { cells, current_row, place_of }
import ./helpers/rides { tap_water_cells }
import ./vector { at }

with test_tabs

test "the replay can be scrubbed, and plays on from there to the illusion" {
  tab = open_tab("/")
  ride_at(tab, 80.0)
  expect tab.is_visible("4.5 s")
  tab.type("Moment of the replay", "0.5")
  expect current_row(tab).is_empty()

  // In water that's 63.9 along the aim.
  expect place_of(tab, ".glint") == at(348.6, 468.9)
  expect tab.attribute(css(".trail"), "d") == "M 285.7 480.0 L 348.6 468.9"
  tab.click(css("button", text: "Replay"))
  wait(1s)
  expect current_row(tab) == ["2"] and tab.is_visible("Stop")
  wait(3500ms)
  expect tab.count(css(".phantom")) == 1 and not tab.is_visible("Stop")
}

test "the replay's trail and marks keep to the moment, when it's scrubbed back and forth" {
  tab = open_tab("/")
  ride_at(tab, 80.0)
  for (seconds, met) in [("3", 2), ("0", 0), ("0.9", 1), ("0.8", 0), ("1", 2)] {
    tab.type("Moment of the replay", seconds)
    expect tab.count(css(".splash")) == met and cells(tab) == tap_water_cells
    expect (tab.attribute(css(".trail"), "d") else "").bytes.count(byte => byte == 'L') == met + 1
  }
}

test "a replay that's interrupted leaves nothing behind for the next ride" {
  tab = open_tab("/")
  ride_at(tab, 80.0)
  tab.click(css("button", text: "Replay"))
  wait(500ms)
  tab.click("Aim again")
  expect tab.is_visible("0 boundaries") and place_of(tab, ".glint") == at(285.7, 480.0)
  ride_at(tab, 80.0)
  expect tab.is_visible("4.5 s") and tab.count(css(".phantom")) == 1
}
