import test_tabs { BrowserTab, css, open_blank_tab, open_tab, wait }
import ./helpers/playing { set_aim, sit_at }
import ./helpers/reading { place_of, stage }

with test_tabs

const whole: List<F64> = [0.0, 0.0, 1200.0, 680.0]

fn view_box(tab: BrowserTab) -> List<F64> {
  (tab.attribute(stage(), "viewBox") else "").words().list().filter_map(word => word.to_float())
}

test "the camera keeps the glint in view and stays in the room, and pulls back at the end" {
  tab = open_tab("/")
  tab.set_frame_rate(10)
  sit_at(tab, "The Cat's Crystal")
  set_aim(tab, 67.0)
  tab.click("Launch")
  for _ in 0..12 {
    wait(500ms)
    [left, top, across, down] = view_box(tab) else panic("the picture has no viewBox")
    glint = place_of(tab, ".glint")
    expect left < glint.x < left + across and top < glint.y < top + down
    expect across < 1100.0 and left >= 0.0 and left + across <= 1200.1 and top + down <= 680.1
  }

  wait(4s)
  expect view_box(tab) == whole
}

test "pressing above the glint steers up, wherever the camera has gone" {
  tab = open_tab("/")
  tab.set_frame_rate(10)
  set_aim(tab, 90.0)
  tab.click("Launch")
  wait(600ms)
  tab.click("Pause")
  wait(3s)
  tab.point_at(stage(), 600.0, 470.0)
  tab.pointer_down()
  expect tab.attribute("Steer left", "aria-pressed") == "true"
  tab.point_at(stage(), 600.0, 490.0)
  expect tab.attribute("Steer right", "aria-pressed") == "true"
}

test "the camera stays still for someone who has asked for less motion, until they turn it on" {
  tab = open_blank_tab()
  tab.set_reduced_motion(true)
  tab.visit("/")
  tab.click("Launch")
  wait(500ms)
  expect view_box(tab) == whole
  tab.click("Follow the glint")
  wait(200ms)
  expect view_box(tab) != whole
}
