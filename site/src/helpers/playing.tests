// Does on the page what a player would.
import json
import test_tabs { BrowserTab, becomes_true, css, open_tab, wait }
import ../laying/arrangement { Arrangement }
import ../laying/pieces { Piece }
import ./laid_tables { merry_go_round }
import ./reading { saved_table }

pub fn sit_at(tab: BrowserTab, title: Str) {
  tab.click("Tables")
  tab.click(title)
}

pub fn set_aim(tab: BrowserTab, aim: F64) { tab.type(css("input[aria-label=Aim]"), "{aim}") }

pub fn finish_ride(tab: BrowserTab) { expect becomes_true(60s, () => not tab.is_visible("Pause")) }

// Rides to the end without steering.
pub fn ride_at(tab: BrowserTab, aim: F64) {
  tab.set_frame_rate(10)
  set_aim(tab, aim)
  tab.click("Launch")
  finish_ride(tab)
}

pub fn take_up(tab: BrowserTab, seconds: F64) {
  tab.type("Moment of the replay", "{seconds}")
  tab.click("Ride from here")
}

// Opens the page at My Table, in a browser that has this one saved.
pub fn open_my_table(arranged: Arrangement? = none, browser: Str = "tab") -> BrowserTab {
  tab = open_tab("/", browser: browser)
  if arranged is some(saved) { tab.store(:local, "my-table", json.encode(saved)) }
  sit_at(tab, "My Table")
  tab
}

// Rides for two minutes, to the eye, with the camera still.
pub fn ride_merry_go_round() -> BrowserTab {
  tab = open_my_table(merry_go_round())
  tab.click("Follow the glint")
  tab.set_frame_rate(10)
  set_aim(tab, 90.0)
  tab.click("Launch")
  wait(131s)
  tab
}

pub fn arrange(arranged: Arrangement? = none) -> BrowserTab {
  tab = open_my_table(arranged)
  tab.click("Arrange")
  tab
}

pub fn enter(tab: BrowserTab, field: Str, text: Str) {
  tab.type(field, text)
  tab.press("enter")
}

// Adds a piece by its button, and types its numbers.
pub fn add(tab: BrowserTab, piece: Piece) {
  tab.click("Add {piece.form.name}")
  tab.type("Material", piece.stuff.label())
  for measure in pieces.Measure.all { enter(tab, measure.label, "{piece.reading(measure)}") }
  expect saved_table(tab).pieces.last() == piece
}
