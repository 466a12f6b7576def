import test_tabs { css, open_tab }
import ./helpers/playing { finish_ride, ride_at, sit_at }
import ./helpers/reading { aim_shown, caption, count, place_of, points_of, star_total }
import ./helpers/screens { desk }
import ./levels
import ./vector { at }

with test_tabs

test "the first table has a glass of water on it" {
  tab = open_tab("/")
  water = tab.attribute(css(".body.material-water"), "d")
  expect water == "M 197.0 370.0 L 403.0 370.0 L 382.4 574.0 L 217.6 574.0 Z"
  expect tab.count(css(".body")) == 2
}

test "on reaching the eye, the page draws the straw where it seems to be" {
  tab = open_tab("/")
  ride_at(tab, 80.0)
  expect caption(tab) == "Seen! The straw seems to be in the water, 1.6 cm from where it is."

  // The straw leans back by 26.2 degrees, and the glass has turned the light by 5.4 more.
  [foot, top] = points_of(tab, ".phantom .stripes") else panic("it isn't straight")
  expect (top - foot).bearing().to_fixed(1) == "-31.6"
  expect place_of(tab, ".phantom circle") == at(317.9, 483.2)
  expect tab.is_visible("Is that straw broken?")
  tab.click("Aim again")
  expect tab.count(css(".phantom")) == 0
  ride_at(tab, 70.0)
  expect caption(tab) == "Missed. You hit the ceiling." and tab.count(css(".phantom")) == 0
}

test "only a ride that's seen leads on to the next table, which starts afresh" {
  tab = open_tab("/")
  ride_at(tab, 70.0)
  expect not tab.is_visible("Next table")
  tab.click("Aim again")
  ride_at(tab, 80.0)
  tab.click("Next table")
  expect tab.texts(css("h2")) == ["Table 2 The Round Carafe"]
  expect tab.texts(css(".aim")) == ["62.0°"] and tab.is_visible("0 boundaries")
  expect tab.is_focused("Launch")
}

test "the cat sees the straw on the ceiling" {
  tab = open_tab("/")
  sit_at(tab, "The Cat's Crystal")
  ride_at(tab, 67.0)
  expect caption(tab).starts_with("Seen! The straw seems to be on the ceiling, ")
  expect place_of(tab, ".phantom circle").y == 56.0 and tab.is_visible("Mrrrp?!")
}

test "through the middle of the carafe, the straw seems to float" {
  tab = open_tab("/")
  sit_at(tab, "The Round Carafe")
  ride_at(tab, 88.0)
  expect caption(tab).starts_with("Seen! The straw seems to be in mid-air, ")
  expect tab.is_visible("That straw's floating!")
}

test "the grenadine traps a glint that's launched as it's first aimed" {
  tab = open_tab("/")
  sit_at(tab, "Neat Grenadine")
  ride_at(tab, 45.0)
  expect caption(tab) == "Trapped! You came in too shallow to get out, 10 times over."
}

test "the page fits a phone, upright or sideways" {
  tab = open_tab("/")
  (width, height) = each((360, 740), (844, 390))
  tab.resize(width, height)
  ride_at(tab, 80.0)
  expect not tab.overflows_horizontally(css("html"))
  expect not tab.overflows_horizontally(css("#boundary-rows"))
  expect tab.bounding_box(css(".stage")).height < F64(height) - 100.0
}

test "on a phone, the picture, Launch and the loupe are all in view at every table" {
  screen = desk(390, 800)
  tab = screen.open()
  for _ in levels.Level.all {
    for part in [".stage", "#proceed", ".loupe svg"] {
      expect screen.shows(tab, css(part), slack: 0.0)
    }

    column = [".play", ".loupe", ".goals", ".boundaries"].map(part => tab.bounding_box(css(part)))
    for i in 1..column.size { expect column[i].y > column[i - 1].y + column[i - 1].height }
    tab.press("n")
  }
}

test "clicking about at random breaks nothing" {
  set_time_limit(120s)
  tab = open_tab("/")
  tab.set_frame_rate(10)
  tab.run_random_steps(60)
}

test "the stars, the table and the sound that an earlier page saved still open" {
  awards = ["seen", "special", "hands_off"].map(
    star => "\{\"level\":\"cats_chandelier\",\"star\":\"{star}\"}"
  )
  ball = `{"form":"ball","stuff":{"clear":"glass"},"size":8,"across":56,"up":24,"turn":0}`
  tab = open_tab("/")
  tab.store(:local, "stars", "\{\"awards\":[{awards.join(",")}]}")
  tab.store(:local, "my-table", "\{\"drink\":\"syrup\",\"eye\":31,\"pieces\":[{ball}]}")
  tab.store(:local, "muted", "true")
  tab.reload()
  expect tab.texts(css("h2")) == ["Table 1 Tap Water"] and tab.texts(css(".total")) == ["3 of 24"]
  expect tab.attribute("Sound", "aria-pressed") == "false"
  sit_at(tab, "My Table")
  expect count(tab) == 6
}

test "README.md's first table is won as it says" {
  tab = open_tab("/")
  tab.set_frame_rate(10)
  expect tab.texts(css("h2")) == ["Table 1 Tap Water"] and aim_shown(tab) == "75.0°"
  for _ in 0..10 { tab.press("right") }
  expect aim_shown(tab) == "80.0°"
  tab.click("Launch")
  finish_ride(tab)
  expect caption(tab) == "Seen! The straw seems to be in the water, 1.6 cm from where it is."
  expect tab.is_visible("4.5 s") and star_total(tab) == "2 of 24" and tab.is_visible("Next table")
}
