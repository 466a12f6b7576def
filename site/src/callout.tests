import random
import ./helpers/laid_tables { any_table, merry_go_round }
import ./helpers/rides { rides_seen, steps_along, unsteered }
import ./illusion
import ./levels { Level }
import ./ride { Ride }

// Whether a point is under a label, which is 176 by 32, or within `reach` of that each way.
fn is_under(center: Vector, point: Vector, reach: Vector) -> Bool {
  (point.x - center.x).abs() <= 88.0 + reach.x and (point.y - center.y).abs() <= 16.0 + reach.y
}

fn hides(center: Vector, line: [Vector], half_width: F64) -> Bool {
  steps_along(line).any(point => is_under(center, point, at(half_width, half_width)))
}

// These are the head and the remark, as guest.stet draws them.
fn hides_guest(center: Vector, eye: Vector) -> Bool {
  is_under(center, eye + at(50.0, 0.0), at(80.0, 78.0))
    or is_under(center, eye + at(45.0, -117.0), at(117.0, 33.0))
}

fn check_label(ride: Ride, layout: Layout) {
  seen = illusion.of(ride, layout.scene) else panic("it wasn't seen")
  straw = wet_part.of(seen, ride, layout.straw)
  trail = ride.trail().map(waypoint => waypoint.place)
  label = of(trail + [seen.place], straw, layout)
  center = label.center
  expect 88.0 <= center.x <= 1112.0 and 16.0 <= center.y <= 664.0
  expect not hides(center, trail, 5.0)
  expect not hides(center, [seen.sight.origin, seen.place], 1.0)
  expect not hides(center, [straw.foot, straw.top], 10.0)
  expect not hides_guest(center, layout.eye)
  expect is_under(center, label.anchor, Vector {}) and label.anchor.distance_to(straw.place) < 250.0
}

test "on every ride that's seen, the label is in the picture and hides none of the result" {
  set_time_limit(240s)
  layout = Level.all[each(0..Level.all.size)].layout()
  rides = [-1.0, 0.0, 1.0].flat_map(turn => rides_seen(layout, turn))
  expect not rides.is_empty()
  for ride in rides { check_label(ride, layout) }
}

test "on any laid table, the label is in the picture and hides none of the result" {
  set_time_limit(240s)
  var dice = random.new(each(0..40))
  layout = any_table(edit dice).layout()
  for ride in rides_seen(layout, dice.float() * 2.0 - 1.0) { check_label(ride, layout) }
}

test "after a ride of two minutes, the label is in the picture and hides none of the result" {
  layout = merry_go_round().layout()
  check_label(unsteered(layout, 90.0, seconds: 600.0), layout)
}

test "a trail that fills the room leaves the label the rafters or the front of the table" {
  layout = Level.tap_water.layout()
  trail = List.filled_by(61, i => at(20.0 * F64(i), if i % 2 == 0 { 56.0 } else { 600.0 }))
  place = each(at(14.0, 56.0), at(600.0, 600.0), at(1186.0, 300.0))
  label = of(trail, WetPart { foot: place, place, top: place }, layout)
  expect 16.0 <= label.center.y < 40.0 or 616.0 < label.center.y <= 664.0
  expect 88.0 <= label.center.x <= 1112.0
  expect not hides(label.center, trail, 5.0)
}

test "a straw that seems to be by the guest isn't labeled over their face or their remark" {
  layout = Level.tap_water.layout()
  for bearing in 0..360 by 20 {
    place = layout.eye + vector.toward(F64(bearing)) * 120.0
    label = of([place, layout.eye], WetPart { foot: place, place, top: place }, layout)
    expect not hides_guest(label.center, layout.eye)
  }
}
