import random
import ./helpers/laid_tables { any_table }
import ./helpers/rides { rides_seen }
import ./levels { Level }
import ./scene { Body, Prop }
import ./vector { at, toward }

// Rides without steering, in a room whose one prop is an eye.
fn ride_among(bodies: [Body], eye: Vector, from: Vector, bearing: F64) -> (Ride, Scene) {
  room = Scene { bodies, props: [Prop { solid: :eye, shape: :disc(eye, 20.0) }] }
  var ride = Ride(room, Ray { origin: from, heading: toward(bearing) })
  ride.advance(room, 60.0, 0.0)
  (ride, room)
}

// A right-angled prism, whose long face turns light through a quarter.
fn prism(corner: Vector, one: Vector, other: Vector) -> Body {
  Body { material: :glass, shape: :polygon([corner, one, other]) }
}

test "through nothing but air, the straw seems to be where it is" {
  (ride, room) = ride_among([], at(900.0, 300.0), at(200.0, 300.0), 90.0)
  illusion = of(ride, room) else panic("it wasn't seen")
  expect illusion.centimeters_off < 1e-6 and illusion.whereabouts == :within(:air)
  expect illusion.lean(ride, -20.0).is_near(-20.0, 1e-6)
}

test "under 133 of water, it seems to be under 100" {
  pool = Body { material: :water, shape: shape.box(100.0, 400.0, 500.0, 590.0) }
  (ride, room) = ride_among([pool], at(300.0, 150.0), at(300.0, 533.0), 0.0)
  illusion = of(ride, room) else panic("it wasn't seen")
  expect illusion.place.distance_to(at(300.0, 500.0)) < 1e-3
  expect illusion.whereabouts == :within(:water) and illusion.centimeters_off.is_near(1.65, 1e-3)
}

test "light that's turned down into the eye puts the straw on the ceiling" {
  turner = prism(at(750.0, 250.0), at(750.0, 150.0), at(850.0, 250.0))
  (ride, room) = ride_among([turner], at(800.0, 500.0), at(200.0, 200.0), 90.0)
  illusion = of(ride, room) else panic("it wasn't seen")
  expect illusion.place.distance_to(at(800.0, scene.ceiling)) < 1e-3
  expect illusion.whereabouts == :on(:ceiling)
}

test "a reflection shows the straw's mirror image" {
  turner = prism(at(750.0, 450.0), at(750.0, 350.0), at(850.0, 450.0))
  (ride, room) = ride_among([turner], at(800.0, 550.0), at(700.0, 400.0), 90.0)
  illusion = of(ride, room) else panic("it wasn't seen")

  // An upright straw, in a mirror that slopes down to the right, has its top to the left.
  expect toward(illusion.lean(ride, 0.0)).distance_to(at(-1.0, 0.0)) < 1e-6
}

test "there's no illusion if the eye is missed" {
  (ride, room) = ride_among([], at(900.0, 300.0), at(200.0, 300.0), 80.0)
  expect of(ride, room) is none
}

test "light that comes a long way round puts the straw upright on the wall" {
  down = prism(at(750.0, 250.0), at(750.0, 150.0), at(850.0, 250.0))
  back = prism(at(750.0, 350.0), at(850.0, 350.0), at(750.0, 450.0))
  (ride, room) = ride_among([down, back], at(600.0, 400.0), at(200.0, 200.0), 90.0)
  illusion = of(ride, room) else panic("it wasn't seen")
  expect illusion.place.distance_to(at(1200.0, 400.0)) < 1e-3
  expect illusion.whereabouts == :on(:wall) and illusion.lean(ride, -20.0) == 0.0

  // Two reflections undo each other's mirror image.
  expect flip(ride) == 1.0
}

// A stretch is 170 / index long for each second that it took, and seems shorter by its index again.
fn depth_by_the_clock(ride: Ride) -> F64 {
  var depth = 0.0, since = 0.0
  for meeting in ride.log.meetings {
    depth += 170.0 * (meeting.approach.seconds - since) / (meeting.from.index * meeting.from.index)
    since = meeting.approach.seconds
  }

  depth + 170.0 * (ride.seconds - since)
}

fn check_illusion(ride: Ride, room: Scene) {
  illusion = of(ride, room) else panic("it wasn't seen")
  [.., last_turn, arrival] = ride.trail() else panic("it went nowhere")
  expect illusion.sight.origin == arrival.place
  (back, to_straw) = ((last_turn.place - arrival.place).unit(), illusion.place - arrival.place)
  expect to_straw.unit().distance_to(back) < 1e-6

  (x, y, depth) = (illusion.place.x, illusion.place.y, depth_by_the_clock(ride))
  expect -1e-6 < x < 1200.000001 and 55.999999 < y < 600.000001 and to_straw.length() < depth + 1e-3
  expect match illusion.whereabouts {
    :within(_) => to_straw.length().is_near(depth, 1e-3)
    :on(:ceiling) => y.is_near(56.0, 1e-6)
    :on(:tabletop) => y.is_near(600.0, 1e-6)
    :on(solid) => solid == :wall and (x - 600.0).abs().is_near(600.0, 1e-6)
  }
}

test "at every table, the straw lies back along the last of the trail, however that was steered" {
  level = Level.all[each(0..Level.all.size)]
  turn = each(-1.0, 0.0, 1.0)
  layout = level.layout()
  var times_seen = 0
  for half_degrees in -360..360 {
    var ride = layout.launch(F64(half_degrees) / 2.0)
    ride.advance(layout.scene, 4.5, 0.0)
    while ride.ending is none { ride.advance(layout.scene, 0.1, turn) }
    if not ride.is_seen() { continue }
    check_illusion(ride, layout.scene)
    times_seen += 1
  }

  expect times_seen > 0
}

test "on any laid table, the straw lies back along the last of the trail" {
  set_time_limit(240s)
  var dice = random.new(each(0..8)), times_seen = 0
  for _ in 0..10 {
    layout = any_table(edit dice).layout()
    for ride in rides_seen(layout, 0.0) {
      check_illusion(ride, layout.scene)
      times_seen += 1
    }
  }

  expect times_seen > 0
}
