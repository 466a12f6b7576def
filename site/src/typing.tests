// What becomes of a number that's typed without Enter.
import test_tabs { BrowserTab }
import ./helpers { Screen, laid, phone, saved_table, stage }

with test_tabs

const size = "Size (cm)"

// The ball is at 28 cm across and the block at 33, both 12 cm up, and the block is picked.
fn lay_ball_and_block(screen: Screen) -> BrowserTab {
  tab = screen.open()
  for button in ["Tables", "My Table", "Arrange", "Add ball", "Add block"] {
    screen.press(tab, button)
  }

  tab
}

fn drag_ball_to(tab: BrowserTab, y: F64) {
  tab.finger_down(stage(), 560.0, 360.0)
  if y != 360.0 { tab.finger_move(stage(), 560.0, y) }
  tab.finger_up()
}

test "on a phone, a typed size is kept when another piece is tapped in the picture" {
  set_time_limit(120s)
  tab = lay_ball_and_block(phone(390, 844))
  tab.type(size, "8")
  drag_ball_to(tab, 360.0)
  expect tab.attribute("1. Glass ball", "aria-pressed") == "true" and tab.value(size) == "4"
  tab.reload()
  for button in ["Tables", "My Table", "Arrange", "2. Glass block"] { tab.tap(button) }
  expect tab.value(size) == "8"
}

test "on a phone, a typed size and a drag of another piece are two changes, in that order" {
  set_time_limit(120s)
  tab = lay_ball_and_block(phone(390, 844))
  [ball, block] = saved_table(tab).pieces else panic("there aren't two")
  larger = laid(:block, "glass", 8.0, 33.0, 12.0)
  tab.type(size, "8")
  drag_ball_to(tab, 320.0)
  expect saved_table(tab).pieces == [laid(:ball, "glass", 4.0, 28.0, 14.0), larger]
  tab.tap("Undo")
  expect saved_table(tab).pieces == [ball, larger]
  tab.tap("Undo")
  expect saved_table(tab).pieces == [ball, block]
}
