// What's in view when the player hasn't scrolled.
import random
import test_tabs { BrowserTab, css, wait }
import ./helpers/playing { set_aim }
import ./helpers/reading { caption, stage }
import ./helpers/screens { Screen, desk, phone }

with test_tabs

const short_phones: List<Screen> = [
  phone(844, 390), phone(667, 375), phone(360, 560), phone(375, 553),
]

fn complaint() -> Text { css("p", text: "That link isn't a table.") }
fn keeps_warning() -> Text { css("p", text: "Keep replaces My Table.") }

fn check_playable(screen: Screen, tab: BrowserTab) {
  expect screen.shows(tab, stage())
  for button in ["#proceed", ".controls .primary"] { expect screen.shows(tab, css(button)) }
  if tab.is_visible(css(".trap-warning")) { expect screen.shows(tab, css(".trap-warning")) }
}

// It looks before each step, since a step would scroll to what it presses.
fn ride_in_view(screen: Screen, tab: BrowserTab, aim: F64) {
  check_playable(screen, tab)
  expect screen.shows(tab, css("input[aria-label=Aim]"))
  set_aim(tab, aim)
  screen.press(tab, "Launch")
  while tab.is_visible("Pause") {
    check_playable(screen, tab)
    wait(500ms)
  }

  check_playable(screen, tab)
}

test "on a short phone, a refused link's message is in view" {
  set_time_limit(120s)
  screen = short_phones[each(0..4)]
  tab = screen.open("/#table=water,31_en")
  expect screen.shows(tab, complaint()) and tab.texts(css("h2")) == ["Table 1 Tap Water"]
}

test "on a short phone, a link's table is ridden, kept and arranged in view" {
  set_time_limit(120s)
  screen = short_phones[each(0..4)]
  tab = screen.open("/#table=water,31_end")
  ride_in_view(screen, tab, 80.0)
  expect caption(tab) == "Seen! The straw seems to be in the water, 1.6 cm from where it is."
  expect screen.shows(tab, "Keep") and screen.shows(tab, keeps_warning())
  for button in ["Keep", "Arrange"] { tab.tap(button) }
  expect screen.shows(tab, stage())
}

test "on a sideways phone, a chosen table and its count toward the trap stay in view" {
  set_time_limit(120s)
  screen = phone(844, 390)
  tab = screen.open()
  for button in ["Tables", "The Round Carafe"] { tab.tap(button) }
  ride_in_view(screen, tab, 43.0)
  expect tab.texts(css(".trap-warning strong")) == ["10 of 10"]
}

// The least windows, and those on each side of a change of layout.
const edges: List<(Int, Int)> = [
  (320, 553), (667, 375), (641, 553), (667, 552), (928, 553), (929, 553), (929, 375), (1153, 375),
  (1153, 552), (700, 740), (1024, 658),
]

// These lean toward small windows, where there's least room to spare.
fn any_window(edit dice: random.Rng) -> (Int, Int) {
  (width, height) = [(320, 553), (667, 375)][dice.below(2)]
  (width + dice.below(1 + dice.below(1300)), height + dice.below(1 + dice.below(600)))
}

fn scroll_away(tab: BrowserTab) { tab.scroll_by(css(".panel.loupe"), 0.0, 2000.0) }

// It takes each way of coming to a table, and ends its rides with the longest captions.
fn tour(screen: Screen) {
  tab = screen.open("/#table=")
  expect screen.shows(tab, complaint())
  scroll_away(tab)
  tab.visit("/#table=water,31_block,wood,12,70,22,0_prism,crystal,16,66,44,0_end")
  ride_in_view(screen, tab, 35.5)
  expect screen.shows(tab, "Keep") and screen.shows(tab, keeps_warning())
  screen.press(tab, "Keep")
  check_playable(screen, tab)
  screen.press(tab, "Arrange")
  expect screen.shows(tab, stage())
  screen.press(tab, "Done")
  check_playable(screen, tab)
  for button in ["Tables", "The Round Carafe"] { screen.press(tab, button) }
  ride_in_view(screen, tab, 43.0)
  screen.press(tab, "Hint")
  tab.type("Moment of the replay", "2")
  check_playable(screen, tab)

  // This may come up where Hint was, and a press that's too soon would count as a double one.
  wait(1s)
  screen.press(tab, "Ride from here")
  expect caption(tab) == "Paused."
  check_playable(screen, tab)
  scroll_away(tab)
  tab.press("n")
  check_playable(screen, tab)
  scroll_away(tab)
  tab.visit("/#table=water")
  expect screen.shows(tab, complaint()) and not tab.overflows_horizontally(css("html"))
}

test "at the edges of each layout, what's needed next is in view" {
  set_time_limit(240s)
  (width, height) = edges[each(0..edges.size)]
  tour(phone(width, height))
}

test "in any window that's large enough, what's needed next is in view" {
  set_time_limit(240s)
  var dice = random.new(u64(each(0..8)))
  (width, height) = any_window(edit dice)
  tour(if dice.below(2) == 0 { phone(width, height) } else { desk(width, height) })
}
