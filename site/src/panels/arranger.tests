import test_tabs { BrowserTab, css, open_tab, wait }
import ../helpers {
  arrange, block_and_prism, caption, count, enter, open_my_table, refusal, ride_at, saved_table,
  sit_at,
}

with test_tabs

const eye = "Eye height (cm)"

test "the count follows the drink and the eye, and so do the rides" {
  tab = arrange()
  expect tab.value(eye) == "15.5" and count(tab) == 5
  tab.type("Drink", "Syrup")
  expect tab.is_visible("Counting…") and count(tab) == 7
  enter(tab, eye, "10")
  expect count(tab) == 5
  tab.click("Done")
  ride_at(tab, 80.0)
  expect caption(tab) == "Missed. You hit the wall."
  tab.click("Aim again")
  ride_at(tab, 86.5)
  expect caption(tab) == "Seen! The straw seems to be in the syrup, 2.0 cm from where it is."
  expect tab.texts(css(".controls .primary")) == ["Arrange"] and tab.count("Arrange") == 1
}

test "Arrange puts away the ride, the old trails and the hint, and keeps the aim" {
  tab = open_my_table()
  ride_at(tab, 180.0)
  tab.click("Aim again")
  tab.click("Hint")
  helpers.set_aim(tab, 80.0)
  tab.click("Launch")
  wait(each(1500ms, 10s))
  tab.click("Arrange")
  expect tab.count(css(".old-trail, .splash, .phantom, .hint-fan, .forecast")) == 0
  expect tab.attribute(css(".stage"), "viewBox") == "0.0 0.0 1200.0 680.0"
  tab.click("Done")
  expect tab.count(css(".old-trail, .hint-fan")) == 0 and tab.count(css(".forecast")) == 1
  expect tab.texts(css(".aim")) == ["80.0°"] and tab.is_focused("Launch")
}

test "while arranging, nothing aims or launches" {
  tab = arrange()
  before = tab.screen().replace("Counting…", "5 of 720 aims reach the eye without steering.")
  for key in ["space", "right", "shift+up", "a", "h", "r", "n"] { tab.press(key) }
  tab.point_at(helpers.stage(), 700.0, 100.0)
  tab.pointer_down()
  tab.pointer_up()
  tab.press("space")
  wait(1s)
  expect tab.screen() == before and tab.count(css(".hint-fan")) == 0
  tab.click("Done")
  expect tab.texts(css(".aim")) == ["75.0°"]
}

test "choosing another table ends the arranging" {
  tab = arrange()
  sit_at(tab, "Soda")
  expect tab.is_focused("Launch") and tab.count(css(".arranger")) == 0
  expect not tab.is_visible("Arrange")
}

test "an eye that's out of range is refused with the reason, and leaves nothing to undo" {
  tab = arrange()
  for (typed, reason) in [
    ("19.5", "The eye must be from 9 to 19 cm up."),
    ("12.3", "Lengths go by half centimeters."),
    ("8.5", "The eye must be from 9 to 19 cm up."),
    ("1e300", "The eye must be from 9 to 19 cm up."),
  ] {
    enter(tab, eye, typed)
    expect refusal(tab) == reason and tab.value(eye) == "15.5" and tab.is_disabled("Undo")
  }

  enter(tab, eye, "19")
  expect refusal(tab) == "" and saved_table(tab).eye == 38
}

test "Undo takes back this visit's changes one by one, and Clear is one of them" {
  tab = arrange(block_and_prism())
  enter(tab, eye, "9")
  tab.click("Clear")
  tab.click("Clear")
  expect count(tab) == 5 and saved_table(tab) == arrangement.start()
  sit_at(tab, "My Table")
  tab.click("Arrange")
  tab.click("Undo")
  expect saved_table(tab) == block_and_prism().after(:seat(18))
  tab.click("Undo")
  expect count(tab) == 3 and tab.is_disabled("Undo")
  enter(tab, eye, "9")
  tab.reload()
  sit_at(tab, "My Table")
  tab.click("Arrange")
  expect tab.value(eye) == "9" and tab.is_disabled("Undo")
}

test "two tabs that arrange at once build on each other's changes, and can't undo them" {
  (first, second) = (arrange(), arrange())
  first.type("Drink", "Syrup")
  enter(second, eye, "10")
  expect first.value(eye) == "10" and first.is_disabled("Undo")
  second.click("Undo")
  expect second.is_disabled("Undo") and count(first) == 7 and count(second) == 7
}

test "arranging still works when storage is full" {
  tab = arrange()
  tab.set_storage_full(true)
  tab.type("Drink", "Syrup")
  expect count(tab) == 7
  tab.click("Undo")
  expect count(tab) == 5
}
