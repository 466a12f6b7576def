import random
import ./helpers/laid_tables { any_table }
import ./helpers/rides { rides_seen }
import ./layouts { Layout }
import ./levels { Level }

test "a straw's waterline is where it comes out of the drink" (level: Level) {
  layout = level.layout()
  straw = layout.straw
  up = (straw.bend - straw.foot).unit()
  expect up.cross(straw.waterline - straw.foot).abs() < 1e-9
  expect layout.scene.material_at(straw.waterline - up * 0.01) is :water | :syrup
  expect layout.scene.material_at(straw.waterline + up * 0.01) == :air
  expect straw.waterline.y < straw.source.y < straw.foot.y
}

test "an end is cut short at the ceiling, the table or a wall, unless it runs along that" {
  for (from, bearing, end) in [
    (at(600.0, 100.0), 0.0, at(600.0, 56.0)),
    (at(600.0, 550.0), 180.0, at(600.0, 600.0)),
    (at(50.0, 300.0), -90.0, at(0.0, 300.0)),
    (at(1150.0, 300.0), 90.0, at(1200.0, 300.0)),
    (at(600.0, 550.0), 135.0, at(642.93, 592.93)),
    (at(600.0, 598.0), 135.0, at(600.0, 598.0)),
    (at(600.0, 600.0), 90.0, at(700.0, 600.0)),
    (at(50.0, 56.0), -90.0, at(0.0, 56.0)),
  ] {
    expect end_of(Ray { origin: from, heading: toward(bearing) }, 100.0).distance_to(end) < 0.01
  }
}

// How far a point is inside the room, whose measurements are written out again here.
fn leeway(point: Vector) -> F64 {
  min(min(point.x, 1200.0 - point.x), min(point.y - 56.0, 600.0 - point.y))
}

fn check_end(place: Vector, end: Vector, heading: Vector, whole: F64) {
  length = place.distance_to(end)
  expect end.distance_to(place + heading * length) < 1e-6 and length < whole + 1e-6
  corners = [-10.0, 10.0].map(side => end + heading.quarter_turned() * side)
  expect leeway(end) > -1e-6 and corners.all(corner => -1e-6 < corner.x < 1200.000001)

  // It's only short if it has met the edge of the room, and it only dips into one that it lies on.
  spare = min(leeway(corners[0]), leeway(corners[1]))
  expect length > whole - 1e-6 or spare < 1e-6
  expect spare > -1e-6 or leeway(place) < 10.0
}

fn check_wet_part(ride: Ride, layout: Layout) {
  straw = layout.straw
  seen = illusion.of(ride, layout.scene) else panic("it wasn't seen")
  part = of(seen, ride, straw)
  up = toward(seen.lean(ride, (straw.waterline - straw.foot).bearing()))
  expect part.place == at(min(max(seen.place.x, 14.0), 1186.0), seen.place.y)
  check_end(part.place, part.foot, up * -1.0, straw.source.distance_to(straw.foot))
  check_end(part.place, part.top, up, straw.source.distance_to(straw.waterline))
}

test "on every ride that's seen, the wet part is as long as fits in the room" {
  set_time_limit(240s)
  layout = Level.all[each(0..Level.all.size)].layout()
  rides = [-1.0, 0.0, 1.0].flat_map(turn => rides_seen(layout, turn))
  expect not rides.is_empty()
  for ride in rides { check_wet_part(ride, layout) }
}

test "on any laid table, the wet part is as long as fits in the room" {
  set_time_limit(240s)
  var dice = random.new(each(0..40))
  layout = any_table(edit dice).layout()
  for ride in rides_seen(layout, dice.float() * 2.0 - 1.0) { check_wet_part(ride, layout) }
}
