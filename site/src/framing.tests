// What's in view when the player hasn't scrolled.
import test_tabs { BrowserTab, css, wait }
import ./helpers { Screen, caption, phone, set_aim, stage }

with test_tabs

const short_phones: List<Screen> = [
  phone(844, 390), phone(667, 375), phone(360, 560), phone(375, 553),
]

fn complaint() -> Text { css("p", text: "That link isn't a table.") }
fn keeps_warning() -> Text { css("p", text: "Keep replaces My Table.") }

fn check_playable(screen: Screen, tab: BrowserTab) {
  expect screen.shows(tab, stage())
  for button in ["#proceed", ".controls .primary"] { expect screen.shows(tab, css(button)) }
  if tab.is_visible(css(".trap-warning")) { expect screen.shows(tab, css(".trap-warning")) }
}

// It looks before each step, since a step would scroll to what it presses.
fn ride_in_view(screen: Screen, tab: BrowserTab, aim: F64) {
  check_playable(screen, tab)
  expect screen.shows(tab, css("input[aria-label=Aim]"))
  set_aim(tab, aim)
  screen.press(tab, "Launch")
  while tab.is_visible("Pause") {
    check_playable(screen, tab)
    wait(500ms)
  }

  check_playable(screen, tab)
}

test "on a short phone, a refused link's message is in view" {
  set_time_limit(120s)
  screen = short_phones[each(0..4)]
  tab = screen.open("/#table=water,31_en")
  expect screen.shows(tab, complaint()) and tab.texts(css("h2")) == ["Table 1 Tap Water"]
}

test "on a short phone, a link's table is ridden, kept and arranged in view" {
  set_time_limit(120s)
  screen = short_phones[each(0..4)]
  tab = screen.open("/#table=water,31_end")
  ride_in_view(screen, tab, 80.0)
  expect caption(tab) == "Seen! The straw seems to be in the water, 1.6 cm from where it is."
  expect screen.shows(tab, "Keep") and screen.shows(tab, keeps_warning())
  for button in ["Keep", "Arrange"] { tab.tap(button) }
  expect screen.shows(tab, stage())
}

test "on a sideways phone, a chosen table and its count toward the trap stay in view" {
  set_time_limit(120s)
  screen = phone(844, 390)
  tab = screen.open()
  for button in ["Tables", "The Round Carafe"] { tab.tap(button) }
  ride_in_view(screen, tab, 43.0)
  expect tab.texts(css(".trap-warning strong")) == ["10 of 10"]
}
