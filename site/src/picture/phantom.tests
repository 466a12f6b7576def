import test_tabs { BoundingBox, css, open_tab }
import ../helpers/playing { ride_at, sit_at }
import ../helpers/reading { boxes_in_room, caption, place_of, points_of }
import ../helpers/rides { steps_along }
import ../vector { Vector }

with test_tabs

fn is_near(box: BoundingBox, point: Vector, reach: F64) -> Bool {
  -reach <= point.x - box.x <= box.width + reach and -reach <= point.y - box.y <= box.height + reach
}

test "the label is in the picture, hides none of the result, and points to the straw" {
  set_time_limit(120s)
  (title, aim, whereabouts) = each(
    ("On the Rocks", 32.5, "in mid-air, 9.1 cm"),
    ("Neat Grenadine", 137.0, "on the wall, 13.6 cm"),
    ("The Glass Bridge", 62.0, "in mid-air, 19.4 cm"),
    ("The Round Carafe", 98.0, "on the table, 15.9 cm"),
  )

  tab = open_tab("/")
  tab.click("Follow the glint")
  sit_at(tab, title)
  ride_at(tab, aim)
  expect caption(tab) == "Seen! The straw seems to be {whereabouts} from where it is."
  label = boxes_in_room(tab, ".label")[0]
  for box in [label, boxes_in_room(tab, ".phantom")[0]] {
    expect 0.0 <= box.x <= 1200.0 - box.width and 0.0 <= box.y <= 680.0 - box.height
  }

  expect points_of(tab, ".phantom .stripes").all(end => 56.0 <= end.y <= 600.0)
  for (line, reach) in [(".trail", 5.0), (".sight", 1.0), (".aura", 10.0)] {
    expect not steps_along(points_of(tab, line)).any(point => is_near(label, point, reach))
  }

  expect not boxes_in_room(tab, ":is(.skin, .hair, .hat, .remark)").any(box => box.overlaps(label))
  [from, to] = points_of(tab, ".leader") else panic("it isn't straight")
  expect from == place_of(tab, ".phantom circle") and is_near(label, to, 0.0)
}
