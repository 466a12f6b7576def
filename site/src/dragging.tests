import json
import test_tabs { BrowserTab, css }
import ./helpers/laid_tables { block_and_prism, laid }
import ./helpers/playing { arrange, sit_at }
import ./helpers/reading { count, refusal, saved_table, stage }
import ./helpers/screens { phone }
import ./laying/arrangement

with test_tabs

// It's held 10 to the right of its center.
fn grab_prism(tab: BrowserTab) {
  tab.point_at(stage(), 670.0, 160.0)
  tab.pointer_down()
}

test "a long drag is one change, and the table outlasts a reload" {
  tab = arrange(block_and_prism())
  grab_prism(tab)
  for (x, y) in [(600.0, 200.0), (500.0, 30.0), (300.0, 250.0), (853.0, 518.0)] {
    tab.point_at(stage(), x, y)
  }

  expect tab.value("Across (cm)") == "42" and tab.value("Up (cm)") == "4"
  expect count(tab) == 0 and saved_table(tab) == block_and_prism()
  tab.pointer_up()
  tab.point_at(stage(), 600.0, 200.0)
  expect saved_table(tab).pieces[1] == laid(:prism, "crystal", 8.0, 42.0, 4.0)
  tab.click("Undo")
  expect saved_table(tab) == block_and_prism() and tab.is_disabled("Undo")
  tab.click("Clear")
  expect count(tab) == 5
  tab.click("Undo")
  expect count(tab) == 3
  tab.reload()
  sit_at(tab, "My Table")
  expect count(tab) == 3 and tab.count(css(".wood, .body.material-crystal")) == 2
}

test "a piece that's let go where it isn't allowed stays where it was, with the reason" {
  tab = arrange(block_and_prism())
  grab_prism(tab)
  tab.point_at(stage(), 800.0, 300.0)
  tab.point_at(stage(), 950.0, 300.0)
  expect refusal(tab) == "A piece can't go past 48 cm across." and tab.count(css(".refused")) == 1
  tab.pointer_up()
  expect refusal(tab) == "A piece can't go past 48 cm across." and tab.count(css(".refused")) == 0
  expect saved_table(tab) == block_and_prism() and tab.is_disabled("Undo") and count(tab) == 3
}

test "a click picks a piece, and changes nothing" {
  tab = arrange(block_and_prism())
  grab_prism(tab)
  tab.point_at(stage(), 672.0, 162.0)
  tab.pointer_up()
  expect tab.value("Material") == "crystal" and tab.is_disabled("Undo")
}

test "a drag comes to nothing if the arranging ends, or another tab changes the table, first" {
  tab = arrange(block_and_prism())
  grab_prism(tab)
  tab.point_at(stage(), 500.0, 200.0)
  expected = each(block_and_prism(), arrangement.start())
  if expected == block_and_prism() {
    tab.press_in("Done", "enter")
  } else {
    tab.store(:local, "my-table", json.encode(expected))
  }

  tab.point_at(stage(), 400.0, 200.0)
  tab.pointer_up()
  expect saved_table(tab) == expected
    and count(tab) == if expected.pieces.is_empty() { 5 } else { 3 }
}

test "on a phone, one finger drags a piece, and the picture, the count and any refusal are in view" {
  set_time_limit(120s)
  screen = phone(390, 800)
  tab = screen.open()
  for target in ["Tables", "My Table", "Arrange", "Add ball"] { tab.tap(target) }

  // The fields are taller than the room that's left, and mustn't scroll the picture away.
  for target in ["Done", "Arrange"] { tab.tap(target) }
  expect tab.bounding_box(css(".stage")).y > 100.0
  tab.finger_down(stage(), 560.0, 360.0)
  tab.finger_down(stage(), 570.0, 370.0, finger: 2)
  tab.finger_move(stage(), 300.0, 100.0, finger: 2)
  tab.finger_up(finger: 2)
  tab.finger_move(stage(), 700.0, 200.0)
  tab.finger_up()
  expect saved_table(tab).pieces == [laid(:ball, "glass", 4.0, 35.0, 20.0)]
  tab.finger_down(stage(), 700.0, 200.0)
  tab.finger_move(stage(), 700.0, 20.0)
  for part in [".stage", ".count", ".refusal"] { expect screen.shows(tab, css(part), slack: 0.0) }
  tab.finger_move(stage(), 500.0, 200.0)
  tab.cancel_touch()
  expect tab.value("Across (cm)") == "35" and not tab.overflows_horizontally(css("html"))
}
