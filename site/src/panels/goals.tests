import test_tabs { BrowserTab, css, open_tab }
import ../helpers/playing { finish_ride, ride_at, set_aim, sit_at }
import ../helpers/reading { star_total }
import ../hints
import ../levels { Level }

with test_tabs

fn earned(tab: BrowserTab) -> List<Text> { tab.texts(css(".goals .earned")) }

test "a star is counted once, and isn't lost by a later miss" {
  tab = open_tab("/")
  expect tab.texts(css(".goals li"))
    == ["Reach the eye", "Get there steering 10° or more", "Get there without steering"]
  for aim in [80.0, 79.0, 60.0] {
    ride_at(tab, aim)
    tab.click("Aim again")
  }

  expect earned(tab) == ["Reach the eye", "Get there without steering"]
  expect star_total(tab) == "2 of 24"
}

test "each table says what its second star is for" {
  tab = open_tab("/")
  for goal in [
    "Get there steering 10° or more",
    "Make the straw seem to be on the table",
    "Get there entering ice 2 times",
    "Get there with 2 or more reflections",
    "Make the straw seem to be on the ceiling",
    "Get there meeting 6 or more boundaries",
    "Get there with 4 or more reflections",
    "Get there through the diamond",
  ] {
    expect tab.texts(css(".goals li"))[1] == goal
    tab.press("n")
  }
}

test "a ride lights up the stars that it has just won, and they're kept if storage is full" {
  tab = open_tab("/")
  tab.set_storage_full(true)
  ride_at(tab, 80.0)
  won: List<Text> = ["Reach the eye", "Get there without steering"]
  expect tab.texts(css(".just-won")) == won
  tab.click("Aim again")
  expect tab.count(css(".just-won")) == 0 and earned(tab) == won
}

test "stars outlast a reload, which opens the first table that's still to win" {
  tab = open_tab("/")
  ride_at(tab, 80.0)
  sit_at(tab, "The Proposal")
  ride_at(tab, 85.0)
  tab.reload()
  expect star_total(tab) == "5 of 24" and earned(tab).is_empty()
  expect tab.texts(css("h2")) == ["Table 2 The Round Carafe"]
  tab.click("Tables")
  expect tab.count(css(".tables li:first-child .lit")) == 2
  expect tab.count(css(".tables li:nth-child(8) .lit")) == 3
}

test "two tabs that play at once keep each other's stars" {
  (first, second) = (open_tab("/"), open_tab("/"))
  sit_at(second, "Soda")
  first.set_frame_rate(10)
  set_aim(first, 80.0)
  first.click("Launch")
  ride_at(second, 75.0)
  finish_ride(first)
  expect star_total(first) == "4 of 24" and star_total(second) == "4 of 24"
}

test "saved stars that can't be read don't stop the game" {
  tab = open_tab("/")
  tab.store(:local, "stars", "\{\"awards\": 7}")
  tab.reload()
  ride_at(tab, 80.0)
  expect star_total(tab) == "2 of 24"
}

test "playing every table in turn ends with an ovation" {
  set_time_limit(120s)
  tab = open_tab("/")
  tab.click("Tables")
  expect tab.count(css(".ovation")) == 0
  tab.click("Close")
  for level in Level.all {
    ride_at(tab, hints.winning_aim(level))
    tab.click(if level == :proposal { "See your stars" } else { "Next table" })
  }

  // That's two at each table, and the cat's special, which its only route wins.
  expect tab.count(css(".ovation")) == 1 and star_total(tab) == "17 of 24"

  // With none left to win, a reload goes back to the first table.
  tab.reload()
  expect tab.texts(css("h2")) == ["Table 1 Tap Water"] and star_total(tab) == "17 of 24"
}
