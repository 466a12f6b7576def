import test_tabs { BrowserTab, css, open_tab, wait }
import ../helpers/laid_tables { block_and_prism, bubble, laid, table_of }
import ../helpers/playing { add, arrange, enter, open_my_table, ride_at, set_aim, sit_at }
import ../helpers/reading { all_rows, caption, count, path_of, refusal, saved_table, stage }

with test_tabs

const eye = "Eye height (cm)"

test "the count follows the drink and the eye, and so do the rides" {
  tab = arrange()
  expect tab.value(eye) == "15.5" and count(tab) == 5
  tab.type("Drink", "Syrup")
  expect tab.is_visible("Counting…") and count(tab) == 7
  enter(tab, eye, "10")
  expect count(tab) == 5
  tab.click("Done")
  ride_at(tab, 80.0)
  expect caption(tab) == "Missed. You hit the wall."
  tab.click("Aim again")
  ride_at(tab, 86.5)
  expect caption(tab) == "Seen! The straw seems to be in the syrup, 2.0 cm from where it is."
  expect tab.texts(css(".controls .primary")) == ["Arrange"] and tab.count("Arrange") == 1
}

test "Arrange puts away the ride, the old trails and the hint, and keeps the aim" {
  tab = open_my_table()
  ride_at(tab, 180.0)
  tab.click("Aim again")
  tab.click("Hint")
  set_aim(tab, 80.0)
  tab.click("Launch")
  wait(each(1500ms, 10s))
  tab.click("Arrange")
  expect tab.count(css(".old-trail, .splash, .phantom, .hint-fan, .forecast")) == 0
  expect tab.attribute(css(".stage"), "viewBox") == "0.0 0.0 1200.0 680.0"
  tab.click("Done")
  expect tab.count(css(".old-trail, .hint-fan")) == 0 and tab.count(css(".forecast")) == 1
  expect tab.texts(css(".aim")) == ["80.0°"] and tab.is_focused("Launch")
}

test "while arranging, nothing aims or launches" {
  tab = arrange()
  before = tab.screen().replace("Counting…", "5 of 720 aims reach the eye without steering.")
  for key in ["space", "right", "shift+up", "a", "h", "r", "n"] { tab.press(key) }
  tab.point_at(stage(), 700.0, 100.0)
  tab.pointer_down()
  tab.pointer_up()
  tab.press("space")
  wait(1s)
  expect tab.screen() == before and tab.count(css(".hint-fan")) == 0
  tab.click("Done")
  expect tab.texts(css(".aim")) == ["75.0°"]
}

test "choosing another table ends the arranging" {
  tab = arrange()
  sit_at(tab, "Soda")
  expect tab.is_focused("Launch") and tab.count(css(".arranger")) == 0
  expect not tab.is_visible("Arrange")
}

test "an eye that's out of range is refused with the reason, and leaves nothing to undo" {
  tab = arrange()
  for (typed, reason) in [
    ("19.5", "The eye must be from 9 to 19 cm up."),
    ("12.3", "Lengths go by half centimeters."),
    ("8.5", "The eye must be from 9 to 19 cm up."),
    ("1e300", "The eye must be from 9 to 19 cm up."),
  ] {
    enter(tab, eye, typed)
    expect refusal(tab) == reason and tab.value(eye) == "15.5" and tab.is_disabled("Undo")
  }

  enter(tab, eye, "19")
  expect refusal(tab) == "" and saved_table(tab).eye == 38
}

test "Undo takes back this visit's changes one by one, and Clear is one of them" {
  tab = arrange(block_and_prism())
  enter(tab, eye, "9")
  tab.click("Clear")
  tab.click("Clear")
  expect count(tab) == 5 and saved_table(tab) == arrangement.start()
  sit_at(tab, "My Table")
  tab.click("Arrange")
  tab.click("Undo")
  expect saved_table(tab) == block_and_prism().after(:seat(18))
  tab.click("Undo")
  expect count(tab) == 3 and tab.is_disabled("Undo")
  enter(tab, eye, "9")
  tab.reload()
  sit_at(tab, "My Table")
  tab.click("Arrange")
  expect tab.value(eye) == "9" and tab.is_disabled("Undo")
}

test "two tabs that arrange at once build on each other's changes, and can't undo them" {
  (first, second) = (arrange(), arrange())
  first.type("Drink", "Syrup")
  enter(second, eye, "10")
  expect first.value(eye) == "10" and first.is_disabled("Undo")
  second.click("Undo")
  expect second.is_disabled("Undo") and count(first) == 7 and count(second) == 7
}

test "arranging still works when storage is full" {
  tab = arrange()
  tab.set_storage_full(true)
  tab.type("Drink", "Syrup")
  expect count(tab) == 7
  tab.click("Undo")
  expect count(tab) == 5
}

fn ride_and_return(tab: BrowserTab, aim: F64) -> List<Text> {
  tab.click("Done")
  ride_at(tab, aim)
  said = all_rows(tab) + [caption(tab)]
  tab.click("Arrange")
  said
}

test "wood shuts off every aim, and a prism opens some until it's turned too far" {
  tab = arrange()
  add(tab, laid(:block, "wood", 6.0, 35.0, 11.0))
  expect count(tab) == 0
  add(tab, laid(:prism, "crystal", 8.0, 33.0, 22.0))
  expect count(tab) == 3 and saved_table(tab) == block_and_prism()
  for (turn, shown, aims) in [
    ("10", "10", 2), ("20", "20", 0), ("-350", "10", 2), ("720", "0", 3),
  ] {
    enter(tab, "Turn (°)", turn)
    expect tab.value("Turn (°)") == shown and count(tab) == aims
  }
}

test "two blocks that touch have one boundary between them, or none once they're both glass" {
  set_time_limit(120s)
  tab = arrange()
  add(tab, laid(:block, "glass", 4.0, 30.0, 10.0))
  add(tab, laid(:block, "diamond", 4.0, 34.0, 10.0))
  expect ride_and_return(tab, 80.0)[2..] == [
    "3 Air → Glass bends 15.4° 10.1°",
    "4 Glass → Diamond bends 10.1° 6.3°",
    "5 Diamond → Air bends 6.3° 15.4°",
    "Missed. You hit the guest, but not the eye.",
  ]
  tab.type("Material", "Glass")
  expect ride_and_return(tab, 80.0)[4..]
    == ["Seen! The straw seems to be in the water, 4.5 cm from where it is."]
}

test "a bubble bends the light only if it's added after its block" {
  set_time_limit(120s)
  tab = arrange()
  for piece in bubble().pieces { add(tab, piece) }
  expect count(tab) == 1
  expect ride_and_return(tab, 80.0)[6..] == ["Missed. You hit the guest, but not the eye."]
  tab.click("Clear")
  for piece in bubble().pieces.reversed() { add(tab, piece) }
  expect count(tab) == 6 and ride_and_return(tab, 80.0)[4].starts_with("Seen!")
}

test "a block may touch each limit, and a step past it is refused with nothing more to undo" {
  (across, up, field, typed, reason) = each(
    (30.0, 2.0, "Up (cm)", "1.5", "A piece can't go below the table."),
    (46.0, 2.0, "Across (cm)", "46.5", "A piece can't go past 48 cm across."),
    (2.0, 2.0, "Across (cm)", "1.5", "A piece can't go past the left wall."),
    (30.0, 25.0, "Up (cm)", "25.5", "A piece can't go above the ceiling."),
    (14.0, 3.5, "Up (cm)", "4", "A piece must stay at least 0.5 cm from where the glint starts."),
    (30.0, 2.0, "Turn (°)", "45", "A piece can't go below the table."),
    (30.0, 10.0, "Turn (°)", "0.5", "Turns go by whole degrees."),
    (30.0, 10.0, "Size (cm)", "12.5", "A piece's size must be from 2 to 12 cm."),
    (30.0, 10.0, "Size (cm)", "4.2", "Lengths go by half centimeters."),
    (30.0, 10.0, "Up (cm)", "-1e300", "A piece can't go below the table."),
  )

  tab = arrange()
  add(tab, laid(:block, "glass", 4.0, across, up))
  (before, shown) = (saved_table(tab), tab.value(field))
  enter(tab, field, typed)
  expect refusal(tab) == reason and tab.value(field) == shown and saved_table(tab) == before
  tab.click("Undo")
  expect saved_table(tab).pieces == [laid(:block, "glass", 4.0, across, 12.0)]
}

test "a ninth piece is refused" {
  tab = arrange()
  for _ in 0..8 { tab.click("Add prism") }
  expect refusal(tab) == ""
  tab.click("Add ball")
  expect refusal(tab) == "A table holds at most eight pieces." and saved_table(tab).pieces.size == 8
  expect tab.attribute("8. Glass prism", "aria-pressed") == "true"
  tab.click("Undo")
  expect saved_table(tab).pieces.size == 7
}

test "a piece can be picked, reshaped and removed" {
  tab = arrange(block_and_prism())
  tab.click("1. Wood block")
  expect ["Material", "Shape", "Size (cm)", "Across (cm)", "Up (cm)"].map(field => tab.value(field))
    == ["wood", "block", "6", "35", "11"]
  expect path_of(tab, ".picked") == path_of(tab, ".wood")
  tab.type("Shape", "Ball")
  expect tab.texts(css("#pieces button")) == ["1. Wood ball", "2. Crystal prism"]
  tab.click("Remove")
  expect tab.texts(css("#pieces button")) == ["1. Crystal prism"] and not tab.is_visible("Remove")
  for _ in 0..2 { tab.click("Undo") }
  expect saved_table(tab) == block_and_prism()
}

test "a shape that doesn't fit, or a blank number, leaves the piece as it was" {
  tab = arrange(table_of([laid(:prism, "ice", 6.0, 30.0, 2.0)]))
  tab.click("1. Ice prism")
  tab.type("Shape", "Block")
  expect refusal(tab) == "A piece can't go below the table." and tab.value("Shape") == "prism"
  enter(tab, "Size (cm)", "")
  tab.press("tab")
  expect tab.value("Size (cm)") == "6" and tab.is_disabled("Undo")
}

fn tab_to(tab: BrowserTab, target: Str) {
  for _ in 0..40 {
    if tab.is_focused(target) { return }
    tab.press("tab")
  }

  panic("Tab never gets there")
}

test "a table can be laid by keyboard alone" {
  set_time_limit(120s)
  tab = open_tab("/")
  tab.press("t")
  for target in ["My Table", "Arrange", "Add block"] {
    tab_to(tab, target)
    tab.press("space")
  }

  for (target, key) in [
    ("Material", "down"), ("Size (cm)", "up"), ("Turn (°)", "down"), ("Up (cm)", "down"),
  ] {
    tab_to(tab, target)
    tab.press(key)
  }

  expect saved_table(tab).pieces == [laid(:block, "crystal", 4.5, 28.0, 11.5, turn: 359)]
  for target in ["Undo", "Remove", "Undo", "Done"] {
    tab_to(tab, target)
    tab.press("enter")
  }

  expect saved_table(tab).pieces == [laid(:block, "crystal", 4.5, 28.0, 12.0, turn: 359)]
  expect tab.is_focused("Launch")
}
