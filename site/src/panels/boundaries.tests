import random
import test_tabs { BrowserTab, becomes_true, css, open_tab, wait }
import ../helpers/laid_tables { any_table }
import ../helpers/playing { finish_ride, ride_at, ride_merry_go_round, set_aim, sit_at }
import ../helpers/reading { all_rows, caption, cells, current_row, place_of }
import ../helpers/rides { rows_for, tap_water_cells }
import ../helpers/screens { desk, is_inside, phone }
import ../laying/arrangement { Arrangement }
import ../laying/link
import ../ride { Ride }
import ../vector { at }

with test_tabs

test "the replay lists each boundary once, however often it's played" {
  tab = open_tab("/")
  expect tab.is_visible("0 boundaries")
  ride_at(tab, 80.0)
  expect cells(tab) == tap_water_cells
  for _ in 0..2 {
    tab.click(css("button", text: "Replay"))
    wait(6s)
  }

  expect cells(tab) == tap_water_cells and tab.is_visible("2 boundaries")
}

test "the list's headings name its columns, and can't put it out of order" {
  tab = open_tab("/")
  ride_at(tab, 80.0)
  expect tab.texts(css(".boundaries th")) == ["No.", "Boundary", "Light", "In", "Out"]
  for column in 1..=5 {
    for _ in 0..2 {
      tab.click(css(".boundaries th:nth-child({column})"))
      expect cells(tab) == tap_water_cells
    }
  }
}

test "the list's cells are under their headings" {
  tab = open_tab("/")
  ride_at(tab, 80.0)
  lefts = tab.bounding_boxes(css(".boundaries th")).map(box => box.x)
  expect tab.bounding_boxes(css(".boundaries tbody td")).map(box => box.x) == lefts + lefts
}

test "a row takes the glint back to its boundary" {
  tab = open_tab("/")
  ride_at(tab, 80.0)
  tab.click("Go to boundary 1")
  expect place_of(tab, ".glint") == at(393.8, 460.9)
  expect current_row(tab) == ["1"] and tab.is_visible("0.9 s")
  expect tab.count(css(".splash")) == 1 and tab.count(css(".phantom")) == 0
  tab.click("Go to boundary 2")
  expect place_of(tab, ".glint") == at(403.9, 459.5) and current_row(tab) == ["2"]
}

// Whether a row can be seen without scrolling the list.
fn is_in_view(tab: BrowserTab, number: Int) -> Bool {
  row = "Go to boundary {number}"
  tab.count(row) == 1 and tab.bounding_box(row).overlaps(tab.bounding_box(css("#boundary-rows")))
}

test "a long list keeps up with the glint, and has every row in order" {
  set_time_limit(120s)
  tab = open_tab("/")
  sit_at(tab, "Neat Grenadine")
  ride_at(tab, 45.0)
  expect tab.is_visible("23 boundaries") and is_in_view(tab, 23) and not is_in_view(tab, 1)
  expect cells(tab).reversed()[..5].reversed()
    == ["23", "Glass → Air", "reflects", "46.1°", "46.1°"]

  tab.click(css("button", text: "Replay"))
  wait(300ms)
  expect is_in_view(tab, 1)
  expect cells(tab)[..15] == [
    "1", "Syrup → Air", "reflects", "45.0°", "45.0°",
    "2", "Syrup → Glass", "bends", "45.0°", "43.9°",
    "3", "Glass → Air", "reflects", "43.9°", "43.9°",
  ]

  for number in 1..=23 {
    expect becomes_true(3s, () => current_row(tab) == ["{number}"])
    expect is_in_view(tab, number)
  }
}

// No unsteered ride is longer. These were traced apart from the game, by Snell's law and the
// tumbler's measurements.
const longest_ride: List<Text> = [
  "1 Syrup → Glass bends 43.0° 42.0°",
  "2 Glass → Air reflects 42.0° 42.0°",
  "3 Glass → Syrup bends 42.0° 43.0°",
  "4 Syrup → Glass bends 47.0° 45.8°",
  "5 Glass → Air reflects 45.8° 45.8°",
  "6 Glass → Syrup bends 45.8° 47.0°",
  "7 Syrup → Air reflects 43.0° 43.0°",
  "8 Syrup → Glass bends 47.0° 45.8°",
  "9 Glass → Air reflects 45.8° 45.8°",
  "10 Glass → Syrup bends 45.8° 47.0°",
  "11 Syrup → Glass bends 43.0° 42.0°",
  "12 Glass → Air reflects 42.0° 42.0°",
  "13 Glass → Syrup bends 42.0° 43.0°",
  "14 Syrup → Glass bends 47.0° 45.8°",
  "15 Glass → Air reflects 45.8° 45.8°",
  "16 Glass → Syrup bends 45.8° 47.0°",
  "17 Syrup → Air reflects 43.0° 43.0°",
  "18 Syrup → Glass bends 43.0° 42.0°",
  "19 Glass → Air reflects 42.0° 42.0°",
  "20 Glass → Air reflects 48.0° 48.0°",
  "21 Glass → Syrup bends 48.0° 49.3°",
  "22 Syrup → Air bends 40.7° 76.1°",
  "23 Air → Glass bends 13.9° 9.1°",
  "24 Glass → Air bends 9.1° 13.9°",
]

test "the longest ride has every row, with the right materials and angles" {
  set_time_limit(120s)
  tab = open_tab("/")
  sit_at(tab, "Neat Grenadine")
  ride_at(tab, 137.0)
  expect all_rows(tab) == longest_ride
  expect tab.is_visible("24 boundaries") and current_row(tab) == ["24"]
  expect tab.count(css(".splash")) == 24 and tab.is_visible("Boundary 24")

  // The slider spans all of it.
  tab.press_in("Moment of the replay", "home")
  expect tab.count(css(".splash")) == 0
  tab.press_in("Moment of the replay", "end")
  expect current_row(tab) == ["24"] and tab.count(css(".phantom")) == 1
}

test "a steered ride that's longer still is listed as it goes, and a pause adds nothing" {
  set_time_limit(120s)
  tab = open_tab("/")
  tab.set_frame_rate(10)
  sit_at(tab, "Neat Grenadine")
  set_aim(tab, 140.5)
  tab.focus("Launch")

  // The key takes half a degree off the aim, and then steers for the whole ride.
  tab.key_down("left")
  tab.click("Launch")
  wait(1500ms)
  tab.click("Pause")
  so_far = all_rows(tab)
  wait(2s)
  expect so_far.size == 3 and all_rows(tab) == so_far
  tab.click("Resume")
  finish_ride(tab)
  listed = all_rows(tab)
  expect listed[..3] == so_far and tab.is_visible("25 boundaries")
  expect listed.map(row => row.cut(' ').0.to_int() else 0) == List.filled_by(25, i => i + 1)
}

// It's trapped in a corner of the tumbler, where its last two boundaries are 0.5 ms apart.
fn ride_into_corner(tab: BrowserTab) {
  tab.set_frame_rate(10)
  sit_at(tab, "The Proposal")
  set_aim(tab, -22.0)
  tab.click("Launch")
  tab.key_down("left")
  wait(2200ms)
  tab.key_up("left")
  finish_ride(tab)
}

test "a row can be picked however soon after it the ride ended" {
  set_time_limit(120s)
  tab = open_tab("/")
  ride_into_corner(tab)
  expect current_row(tab) == ["15"]
  tab.click("Go to boundary 14")
  expect current_row(tab) == ["14"]
}

test "on a phone, the list keeps up without scrolling the picture away" {
  set_time_limit(120s)
  tab = open_tab("/")
  tab.resize(390, 800)
  sit_at(tab, "Neat Grenadine")
  picture = tab.bounding_box(css(".stage"))
  ride_at(tab, 45.0)
  expect tab.bounding_box(css(".stage")) == picture and is_in_view(tab, 23)
  tab.click(css("button", text: "Replay"))
  wait(1s)
  expect tab.bounding_box(css(".stage")) == picture and is_in_view(tab, 1)
}

test "the replay lists all 219 boundaries of a ride that takes two minutes" {
  set_time_limit(240s)
  tab = ride_merry_go_round()
  expect caption(tab).starts_with("Seen!") and tab.is_visible("219 boundaries")
  expect cells(tab).has("219") and tab.count(css(".splash")) == 219
  list = tab.bounding_box(css("#boundary-rows"))
  expect tab.bounding_box("Go to boundary 219").overlaps(list)

  // It keeps up with the replay too, far from either end.
  tab.type(css("input[aria-label='Moment of the replay']"), "60")
  tab.click(css("button", text: "Replay"))
  wait(2s)
  expect tab.bounding_box(css("#boundary-rows [aria-current]")).overlaps(list)
}

// Nothing in the list is cut off. test/large_font.mjs tries that with a larger font.
fn check_whole(tab: BrowserTab) {
  for part in ["html", "#boundary-rows", ".boundaries th", ".boundaries td"] {
    expect not tab.overflows_horizontally(css(part))
  }

  panel = tab.bounding_box(css(".boundaries"))
  for heading in tab.bounding_boxes(css(".boundaries th")) { expect is_inside(heading, panel) }
}

test "rows between diamond and crystal are given in full" {
  set_time_limit(120s)
  tab = each(desk(1280, 800), phone(320, 568)).open(
    "/#table=water,31_block,diamond,8,60,20,0_block,crystal,8,68,20,0_block,diamond,8,76,20,0_end"
  )
  ride_at(tab, 80.0)
  check_whole(tab)
  rows = all_rows(tab)
  expect rows.size == 6
  expect rows[3..5]
    == ["4 Diamond → Crystal bends 6.3° 9.0°", "5 Crystal → Diamond bends 9.0° 6.3°"]
}

// Of the rides that are soon over, this is the one that meets most boundaries.
fn busiest_ride(arranged: Arrangement) -> (F64, Ride)? {
  layout = arranged.layout()
  var rides = List<(F64, Ride)>()
  for degrees in -175..=180 by 5 {
    var flown = layout.launch(F64(degrees))
    for _ in 0..100 { flown.advance(layout.scene, 0.1, 0.0) }
    is_soon_over = flown.ending is not none and flown.log.meetings.size <= 30
    if is_soon_over { rides.push((F64(degrees), flown)) }
  }

  rides.max_by(((_, flown)) => flown.log.meetings.size)
}

test "at any laid table and any width, every row is given in full" {
  set_time_limit(120s)
  seed = each(0..6)
  var dice = random.new(u64(seed))
  arranged = any_table(edit dice)
  (aim, flown) = busiest_ride(arranged) else panic("none is soon over")
  screen = if seed % 2 == 0 { phone(320, 568) } else { desk(320, 568) }
  tab = screen.open("/#{link.write(arranged)}")
  ride_at(tab, aim)
  for width in [320, 320 + dice.below(100), 320 + dice.below(1600)] {
    tab.resize(width, 568)
    check_whole(tab)
    expect all_rows(tab) == rows_for(flown)
    check_whole(tab)
  }
}
