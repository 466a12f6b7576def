import ./helpers { rides_seen, steps_along }
import ./layouts { Layout }
import ./levels { Level }
import ./piece
import ./ride { Ride }

// Whether a point is under a label, which is 176 by 32, or within `reach` of that each way.
fn is_under(center: Vector, point: Vector, reach: Vector) -> Bool {
  (point.x - center.x).abs() <= 88.0 + reach.x and (point.y - center.y).abs() <= 16.0 + reach.y
}

fn hides(center: Vector, line: [Vector], half_width: F64) -> Bool {
  steps_along(line).any(point => is_under(center, point, at(half_width, half_width)))
}

fn check_label(ride: Ride, layout: Layout) {
  seen = illusion.of(ride, layout.scene) else panic("it wasn't seen")
  straw = piece.of(seen, ride, layout.straw)
  label = of(seen)
  center = label.center
  expect 88.0 <= center.x <= 1112.0 and 16.0 <= center.y <= 664.0
  expect not hides(center, ride.trail().map(waypoint => waypoint.place), 5.0)
  expect not hides(center, [seen.sight.origin, seen.place], 1.0)
  expect not hides(center, [straw.foot, straw.top], 10.0)

  // These are the head and the remark, as guest.stet draws them.
  expect not is_under(center, layout.eye + at(50.0, 0.0), at(80.0, 78.0))
  expect not is_under(center, layout.eye + at(45.0, -117.0), at(117.0, 33.0))
  expect is_under(center, label.anchor, Vector {})
}

test "on every ride that's seen, the label is in the picture and hides none of the result" {
  set_time_limit(240s)
  layout = Level.all[each(0..Level.all.size)].layout()
  rides = [-1.0, 0.0, 1.0].flat_map(turn => rides_seen(layout, turn))
  expect not rides.is_empty()
  for ride in rides { check_label(ride, layout) }
}
