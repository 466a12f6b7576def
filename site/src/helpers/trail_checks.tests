// These check a finished ride against the table itself. They never cast a ray, as the game does,
// but walk along the trail and ask what's there.
import ../logbook { Meeting }
import ../ride { Ride }
import ../scene { Scene, Solid }
import ../vector { Vector }

// The opaque things that a point is inside. The room's measurements are written out again here.
fn solids_at(point: Vector, scene: Scene) -> List<Solid> {
  var solids = scene.props.filter(prop => prop.shape.contains(point)).map(prop => prop.solid)
  if point.y < 56.0 { solids.push(:ceiling) }
  if point.y > 600.0 { solids.push(:tabletop) }
  if not (0.0 <= point.x <= 1200.0) { solids.push(:wall) }
  solids
}

// Nothing was slipped through, and each stretch took the time that its material calls for.
pub fn check_stretches(ride: Ride, scene: Scene) {
  trail = ride.trail()
  for i in 1..trail.size {
    (start, end) = (trail[i - 1], trail[i])
    length = start.place.distance_to(end.place)
    expect (end.seconds - start.seconds).is_near(length * start.material.index / 170.0, 1e-6)
    steps = (length / 4.0).ceil().to_int_clamped(0, 1000)

    // The last 1e-6 of a stretch may be where the glint was set down, beyond its boundary.
    reach = (end.place - start.place).unit() * max(length - 1e-6, 0.0)
    for step in 0..steps {
      point = start.place + reach * ((F64(step) + 0.5) / F64(steps))
      expect scene.material_at(point) == start.material
      expect solids_at(point, scene).is_empty()
    }
  }
}

// The ride ended on the very face of what it's said to have hit.
pub fn check_ending(ride: Ride, scene: Scene) {
  expect ride.ending is not none
  if ride.ending is some(:struck(solid)) {
    expect solids_at(ride.ray.point_at(-1e-5), scene).is_empty()
    expect solids_at(ride.ray.point_at(1e-5), scene).has(solid)
  }
}

// The meeting's two materials are on its two sides, at one of these depths along `through`.
fn check_sides(meeting: Meeting, scene: Scene, through: Vector, depths: [F64]) {
  place = meeting.approach.place
  expect depths.any(depth => scene.material_at(place - through * depth) == meeting.from)
  expect depths.any(depth => scene.material_at(place + through * depth) == meeting.into)
}

// Every listed boundary is really there, and was met later than the one before it.
pub fn check_meetings(ride: Ride, scene: Scene, depths: [F64] = [5e-7]) {
  var latest = 0.0
  for meeting in ride.log.meetings {
    check_sides(meeting, scene, meeting.approach.heading, depths)
    expect meeting.approach.seconds > latest
    latest = meeting.approach.seconds

    // The proof of Snell's law only speaks of unit vectors, and of a normal that faces the glint.
    (heading, normal) = (meeting.approach.heading, meeting.approach.normal)
    expect is_unit(heading) and is_unit(normal) and heading.dot(normal) < 0.0
    expect is_unit(meeting.heading_after())
  }
}

fn is_unit(v: Vector) -> Bool { v.dot(v).is_near(1.0, 1e-12) }

// At every boundary, the replay counts the reflections since the air, and only a trap makes it 10.
pub fn check_trap_counts(ride: Ride) {
  var count = 0
  for i, meeting in ride.log.meetings {
    if meeting.is_reflection() { count += 1 } else if meeting.into == :air { count = 0 }
    expect ride.log.up_to(i + 1).reflections_since_air() == count
    expect (count == 10) == (ride.ending == :trapped and i + 1 == ride.log.meetings.size)
  }
}

// With no steering, the trail has one corner for each meeting, and Snell's law holds at each.
pub fn check_corners(ride: Ride, scene: Scene, depths: [F64] = [1e-4]) {
  trail = ride.trail()
  expect trail.size == ride.log.meetings.size + 2
  for i, meeting in ride.log.meetings {
    (before, corner, after) = (trail[i], trail[i + 1], trail[i + 2])
    normal = meeting.approach.normal
    expect corner.place.distance_to(meeting.approach.place) < 1e-5
    check_sides(meeting, scene, normal * -1.0, depths)

    // A trapped ride ends on its last boundary.
    if after.place == corner.place { continue }
    (arrival, departure) =
      ((corner.place - before.place).unit(), (after.place - corner.place).unit())
    sideways = before.material.index * arrival.cross(normal)
    expect (corner.material.index * departure.cross(normal)).is_near(sideways, 1e-3)
    expect (departure.dot(normal) > 0.0) == (sideways.abs() > meeting.into.index)
  }
}
