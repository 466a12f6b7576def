import ./helpers/rides { story }
import ./scene { Body }
import ./vector { at, toward }

// A wall of glass 100 thick, with water against its left side.
pub const tank = Scene {
  bodies: [
    Body { material: :water, shape: shape.box(100.0, 100.0, 300.0, 590.0) },
    Body { material: :glass, shape: shape.box(300.0, 100.0, 400.0, 590.0) },
  ],
}

pub const cube = Scene {
  bodies: [Body { material: :glass, shape: shape.box(100.0, 100.0, 300.0, 300.0) }],
}

pub fn launched(scene: Scene, x: F64, y: F64, bearing: F64) -> Ride {
  Ride(scene, Ray { origin: at(x, y), heading: toward(bearing) })
}

test "a glint bends at each face of a tank, and ends on the wall" {
  var ride = launched(tank, 200.0, 300.0, 100.0)
  ride.advance(tank, 60.0, 0.0)
  expect story(ride) == ["water 10.0 glass 8.7", "glass 8.7 air 13.4"]
  expect ride.ending == :struck(:wall)

  // 300 + 100 tan 10 + 100 tan 8.739 + 800 tan 13.353
  expect ride.ray.origin.distance_to(at(1200.0, 522.9)) < 0.1
}

test "the time across each material goes by its index" {
  var ride = launched(tank, 200.0, 300.0, 90.0)
  ride.advance(tank, 60.0, 0.0)
  expect ride.log.meetings[0].approach.seconds.is_near(133.0 / 170.0, 1e-6)
  expect ride.log.meetings[1].approach.seconds.is_near(285.0 / 170.0, 1e-6)
  expect ride.seconds.is_near(1085.0 / 170.0, 1e-6)
}

test "in one second, a glint gets less far in the denser of two materials" (
  a: Material,
  b: Material,
) {
  distances = [a, b].map(material => {
    block = Scene { bodies: [Body { material, shape: shape.box(100.0, 100.0, 900.0, 500.0) }] }
    var ride = launched(block, 200.0, 300.0, 90.0)
    ride.advance(block, 1.0, 0.0)
    ride.ray.origin.x
  })

  expect (distances[0] < distances[1]) == (a.index > b.index)
}

test "a frame that ends exactly on a boundary lists it once" {
  var ride = launched(tank, 200.0, 300.0, 90.0)
  ride.advance(tank, 100.0 / Material.water.speed(), 0.0)
  ride.advance(tank, 0.0, 0.0)
  ride.advance(tank, 0.1, 0.0)
  expect story(ride) == ["water 0.0 glass 0.0"]
}

test "two pieces of glass that touch have no boundary between them" {
  extra = Body { material: :glass, shape: shape.box(400.0, 100.0, 450.0, 590.0) }
  thick = Scene { bodies: tank.bodies + [extra] }
  var ride = launched(thick, 200.0, 300.0, 90.0)
  ride.advance(thick, 60.0, 0.0)
  expect ride.log.meetings.map(meeting => meeting.approach.place.x) == [300.0, 450.0]
}

test "a glint that's too shallow for every face is trapped, even when it runs into a corner" {
  var ride = launched(cube, each(150.0, 200.0), 200.0, 45.0)
  ride.advance(cube, 60.0, 0.0)
  expect ride.ending == :trapped
  expect story(ride) == List.filled(10, "glass 45.0 glass 45.0")
  expect cube.material_at(ride.ray.origin) == :glass
}

test "steering turns the glint three degrees a second" {
  var ride = launched(tank, 500.0, 300.0, 90.0)
  for _ in 0..20 { ride.advance(tank, 0.1, 1.0) }
  expect ride.ray.heading.bearing().is_near(96.0, 1e-9)
  for _ in 0..10 { ride.advance(tank, 0.1, -0.5) }
  expect ride.ray.heading.bearing().is_near(94.5, 1e-9)
  expect ride.degrees_steered.is_near(7.5, 1e-9)
}

test "a face that touches something opaque is no boundary, whichever way rounding falls" {
  gap = each(-1e-12, 0.0, 1e-12)
  blocked = Scene {
    bodies: [Body { material: :diamond, shape: shape.box(gap, 400.0, 300.0 - gap, 600.0 - gap) }],
    props: [scene.Prop { solid: :wood, shape: shape.box(300.0, 400.0, 400.0, 600.0) }],
  }

  // The second of each pair is shallow enough to reflect, if there were air beyond.
  for (bearings, solid) in [
    ([90.0, 120.0], scene.Solid.wood),
    ([180.0, 210.0], :tabletop),
    ([270.0, 300.0], :wall),
  ] {
    for bearing in bearings {
      var ride = launched(blocked, 150.0, 500.0, bearing)
      ride.advance(blocked, 60.0, 0.0)
      expect ride.ending == :struck(solid) and ride.log.meetings.is_empty()
    }
  }
}
