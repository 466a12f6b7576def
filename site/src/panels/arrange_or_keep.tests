import test_tabs { BrowserTab, css, open_tab }
import ../helpers/playing { open_my_table, ride_at, sit_at }
import ../helpers/screens { desk }

with test_tabs

fn warning_in(part: Str) -> Text { css("{part} p", text: "Keep replaces My Table.") }
fn beside_title(tab: BrowserTab) -> List<Text> { tab.texts(css(".heading button")) }

test "Keep and its warning are under the picture once the glint is seen, until it's taken up" {
  tab = open_tab("/#table=water,31_end")
  ride_at(tab, 80.0)
  tab.type("Moment of the replay", "0")
  expect tab.has_text(css(".loupe h3"), "Setting off")
  expect tab.is_visible("No boundary has been met yet.")
  expect tab.is_visible(css(".controls button", text: "Keep")) and beside_title(tab) == ["Share"]
  expect tab.is_visible(warning_in(".controls")) and not tab.is_visible(warning_in("hgroup"))
  tab.click("Ride from here")
  expect tab.count("Keep") == 1 and beside_title(tab) == ["Keep", "Share"]
  expect tab.is_visible(warning_in("hgroup")) and not tab.is_visible(warning_in(".controls"))
}

test "the warning leaves its room under the title, so that the picture doesn't move" {
  tab = desk(1280, 800).open("/#table=water,31_end")
  picture = tab.bounding_box(css(".stage"))
  ride_at(tab, 80.0)
  expect not tab.is_visible(warning_in("hgroup")) and tab.bounding_box(css(".stage")) == picture
}

test "Arrange is beside the title, except while arranging, and has no warning" {
  tab = open_my_table()
  expect beside_title(tab) == ["Arrange", "Share"]
  ride_at(tab, 80.0)
  expect beside_title(tab) == ["Share"] and tab.count(warning_in("main")) == 0
  expect tab.is_visible(css("hgroup p", text: "Lay it as you like."))
  tab.click("Arrange")
  expect beside_title(tab) == ["Share"] and tab.count("Arrange") == 0
  sit_at(tab, "Soda")
  expect beside_title(tab).is_empty()
}
