import json
import test_tabs { BrowserTab, css, open_tab, wait }
import ./helpers/laid_tables { block_and_prism, bubble, laid, table_of }
import ./helpers/playing { arrange, enter, open_my_table, ride_at, sit_at }
import ./helpers/reading { all_rows, caption, count, refusal, saved_table, stage }
import ./helpers/screens { phone }

with test_tabs

test "My Table starts as Tap Water, with a count and no stars" {
  tab = open_my_table()
  expect tab.texts(css("h2")) == ["My Table"] and tab.count(css(".goals")) == 0
  expect count(tab) == 5
  ride_at(tab, 80.0)
  expect caption(tab) == "Seen! The straw seems to be in the water, 1.6 cm from where it is."
  expect tab.is_visible("2 boundaries") and tab.texts(css(".total")) == ["0 of 24"]
  expect tab.stored(:local, "stars") is none and not tab.is_visible("Next table")
  tab.press("n")
  expect tab.texts(css("h2")) == ["My Table"]
}

test "with wood in the way, the count is 0 and the hint says so" {
  tab = open_my_table(table_of([laid(:block, "wood", 6.0, 35.0, 11.0)]))
  expect count(tab) == 0
  tab.click("Hint")
  expect caption(tab) == "No aim gets there unsteered." and tab.count(css(".hint-fan")) == 0
  ride_at(tab, 80.0)
  expect caption(tab) == "Missed. You hit the wood." and tab.is_visible("2 boundaries")
}

test "the hint holds an aim that gets there, even if it's asked for before the count is in" {
  set_time_limit(120s)
  tab = open_my_table(block_and_prism())
  if each(false, true) { expect count(tab) == 3 } else { expect tab.is_visible("Counting…") }
  tab.click("Hint")
  expect caption(tab) == "Try aiming between 30° and 40°." and tab.count(css(".hint-fan")) == 1
  ride_at(tab, 35.5)
  expect caption(tab) == "Seen! The straw seems to be on the ceiling, 21.7 cm from where it is."
  expect all_rows(tab)[3..]
    == ["4 Air → Crystal bends 69.4° 33.4°", "5 Crystal → Air bends 26.6° 49.5°"]
}

test "a saved table that's damaged or beyond a limit starts afresh, and costs no stars" {
  set_time_limit(120s)
  good = json.encode(block_and_prism())
  damaged = each(
    Text(good.first_bytes(good.size - 1)),
    good.replace("\"up\":22", "\"up\":5"),
    good.replace("\"eye\":31", "\"eye\":39"),
    good.replace("wood", "steel"),
    "\{}",
  )

  expect damaged != good
  tab = open_tab("/")
  ride_at(tab, 80.0)
  tab.store(:local, "my-table", damaged)
  tab.reload()
  sit_at(tab, "My Table")
  expect count(tab) == 5 and tab.texts(css(".total")) == ["2 of 24"]
}

test "when another tab changes My Table, the ride, the hint and the count that were for it go" {
  tab = open_my_table()
  tab.click("Hint")
  tab.click("Launch")
  wait(500ms)
  tab.store(:local, "my-table", json.encode(bubble()))
  expect tab.is_visible("Launch") and tab.count(css(".hint-fan, .old-trail")) == 0
  expect count(tab) == 1
}

// It's held 10 to the right of its center.
fn grab_prism(tab: BrowserTab) {
  tab.point_at(stage(), 670.0, 160.0)
  tab.pointer_down()
}

test "a long drag is one change, and the table outlasts a reload" {
  tab = arrange(block_and_prism())
  grab_prism(tab)
  for (x, y) in [(600.0, 200.0), (500.0, 30.0), (300.0, 250.0), (853.0, 518.0)] {
    tab.point_at(stage(), x, y)
  }

  expect tab.value("Across (cm)") == "42" and tab.value("Up (cm)") == "4"
  expect count(tab) == 0 and saved_table(tab) == block_and_prism()
  tab.pointer_up()
  tab.point_at(stage(), 600.0, 200.0)
  expect saved_table(tab).pieces[1] == laid(:prism, "crystal", 8.0, 42.0, 4.0)
  tab.click("Undo")
  expect saved_table(tab) == block_and_prism() and tab.is_disabled("Undo")
  tab.click("Clear")
  expect count(tab) == 5
  tab.click("Undo")
  expect count(tab) == 3
  tab.reload()
  sit_at(tab, "My Table")
  expect count(tab) == 3 and tab.count(css(".wood, .body.material-crystal")) == 2
}

test "a piece that's let go where it isn't allowed stays where it was, with the reason" {
  tab = arrange(block_and_prism())
  grab_prism(tab)
  tab.point_at(stage(), 800.0, 300.0)
  tab.point_at(stage(), 950.0, 300.0)
  expect refusal(tab) == "A piece can't go past 48 cm across." and tab.count(css(".refused")) == 1
  tab.pointer_up()
  expect refusal(tab) == "A piece can't go past 48 cm across." and tab.count(css(".refused")) == 0
  expect saved_table(tab) == block_and_prism() and tab.is_disabled("Undo") and count(tab) == 3
}

test "a click picks a piece, and changes nothing" {
  tab = arrange(block_and_prism())
  grab_prism(tab)
  tab.point_at(stage(), 672.0, 162.0)
  tab.pointer_up()
  expect tab.value("Material") == "crystal" and tab.is_disabled("Undo")
}

test "a drag comes to nothing if the arranging ends, or another tab changes the table, first" {
  tab = arrange(block_and_prism())
  grab_prism(tab)
  tab.point_at(stage(), 500.0, 200.0)
  expected = each(block_and_prism(), arrangement.start())
  if expected == block_and_prism() {
    tab.press_in("Done", "enter")
  } else {
    tab.store(:local, "my-table", json.encode(expected))
  }

  tab.point_at(stage(), 400.0, 200.0)
  tab.pointer_up()
  expect saved_table(tab) == expected
    and count(tab) == if expected.pieces.is_empty() { 5 } else { 3 }
}

test "a count that's for another table is never shown, however quickly that changes" {
  tab = arrange(block_and_prism())
  tab.click("2. Crystal prism")
  for pause in [0ms, 3ms, 7ms, 12ms, 25ms] {
    for (turn, aims) in [("10", 2), ("20", 0), ("0", 3)] {
      enter(tab, "Turn (°)", turn)
      right = "{aims} of 720 aims reach the eye without steering."
      always(() => tab.is_visible("Counting…") or tab.is_visible(right), () => wait(pause))
    }
  }

  expect count(tab) == 3
}

test "on a phone, one finger drags a piece, and the picture, the count and any refusal are in view" {
  set_time_limit(120s)
  screen = phone(390, 800)
  tab = screen.open()
  for target in ["Tables", "My Table", "Arrange", "Add ball"] { tab.tap(target) }

  // The fields are taller than the room that's left, and mustn't scroll the picture away.
  for target in ["Done", "Arrange"] { tab.tap(target) }
  expect tab.bounding_box(css(".stage")).y > 100.0
  tab.finger_down(stage(), 560.0, 360.0)
  tab.finger_down(stage(), 570.0, 370.0, finger: 2)
  tab.finger_move(stage(), 300.0, 100.0, finger: 2)
  tab.finger_up(finger: 2)
  tab.finger_move(stage(), 700.0, 200.0)
  tab.finger_up()
  expect saved_table(tab).pieces == [laid(:ball, "glass", 4.0, 35.0, 20.0)]
  tab.finger_down(stage(), 700.0, 200.0)
  tab.finger_move(stage(), 700.0, 20.0)
  for part in [".stage", ".count", ".refusal"] { expect screen.shows(tab, css(part), slack: 0.0) }
  tab.finger_move(stage(), 500.0, 200.0)
  tab.cancel_touch()
  expect tab.value("Across (cm)") == "35" and not tab.overflows_horizontally(css("html"))
}

test "clicking about at random while arranging breaks nothing, and leaves a table that can be read" {
  set_time_limit(120s)
  tab = arrange(block_and_prism())
  tab.set_frame_rate(10)
  tab.click("1. Wood block")
  tab.run_random_steps(60)
  left = saved_table(tab)
  expect arrangement.is_within_limits(left.eye, left.pieces)
}
