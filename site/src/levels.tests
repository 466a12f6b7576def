import random
import ./helpers/laid_tables { any_table, merry_go_round }
import ./helpers/rides { unsteered }
import ./hints { winning_aim }
import ./layouts { Layout }
import ./logbook { Meeting }
import ./replay
import ./ride { Ride }
import ./scene { Scene, Solid }
import ./vector { Vector }

test "every table can be won without steering, but not from the aim that it starts with" (
  level: Level,
) {
  layout = level.layout()
  expect unsteered(layout, winning_aim(level)).is_seen()
  expect not unsteered(layout, layout.first_aim).is_seen()
}

test "a shallow approach is trapped in the grenadine" {
  expect unsteered(Level.grenadine.layout(), each(42.5, 45.0, 47.5, -45.0)).ending == :trapped
}

// The tests below check a finished ride against the table itself. They never cast a ray, as the
// game does, but walk along the trail and ask what's there.

// The opaque things that a point is inside. The room's measurements are written out again here.
fn solids_at(point: Vector, scene: Scene) -> List<Solid> {
  var solids = scene.props.filter(prop => prop.shape.contains(point)).map(prop => prop.solid)
  if point.y < 56.0 { solids.push(:ceiling) }
  if point.y > 600.0 { solids.push(:tabletop) }
  if not (0.0 <= point.x <= 1200.0) { solids.push(:wall) }
  solids
}

// Nothing was slipped through, and each stretch took the time that its material calls for.
fn check_stretches(ride: Ride, scene: Scene) {
  trail = ride.trail()
  for i in 1..trail.size {
    (start, end) = (trail[i - 1], trail[i])
    length = start.place.distance_to(end.place)
    expect (end.seconds - start.seconds).is_near(length * start.material.index / 170.0, 1e-6)
    steps = (length / 4.0).ceil().to_int_clamped(0, 1000)

    // The last 1e-6 of a stretch may be where the glint was set down, beyond its boundary.
    reach = (end.place - start.place).unit() * max(length - 1e-6, 0.0)
    for step in 0..steps {
      point = start.place + reach * ((F64(step) + 0.5) / F64(steps))
      expect scene.material_at(point) == start.material
      expect solids_at(point, scene).is_empty()
    }
  }
}

// The ride ended on the very face of what it's said to have hit.
fn check_ending(ride: Ride, scene: Scene) {
  expect ride.ending is not none
  if ride.ending is some(:struck(solid)) {
    expect solids_at(ride.ray.point_at(-1e-5), scene).is_empty()
    expect solids_at(ride.ray.point_at(1e-5), scene).has(solid)
  }
}

// The meeting's two materials are on its two sides, at one of these depths along `through`.
fn check_sides(meeting: Meeting, scene: Scene, through: Vector, depths: [F64]) {
  place = meeting.approach.place
  expect depths.any(depth => scene.material_at(place - through * depth) == meeting.from)
  expect depths.any(depth => scene.material_at(place + through * depth) == meeting.into)
}

// Every listed boundary is really there, and was met later than the one before it.
fn check_meetings(ride: Ride, scene: Scene, depths: [F64] = [5e-7]) {
  var latest = 0.0
  for meeting in ride.log.meetings {
    check_sides(meeting, scene, meeting.approach.heading, depths)
    expect meeting.approach.seconds > latest
    latest = meeting.approach.seconds

    // The proof of Snell's law only speaks of unit vectors, and of a normal that faces the glint.
    (heading, normal) = (meeting.approach.heading, meeting.approach.normal)
    expect is_unit(heading) and is_unit(normal) and heading.dot(normal) < 0.0
    expect is_unit(meeting.heading_after())
  }
}

// At every boundary, the replay counts the reflections since the air, and only a trap makes it 10.
fn check_trap_counts(ride: Ride) {
  var count = 0
  for i, meeting in ride.log.meetings {
    if meeting.is_reflection() { count += 1 } else if meeting.into == :air { count = 0 }
    expect ride.log.up_to(i + 1).reflections_since_air() == count
    expect (count == 10) == (ride.ending == :trapped and i + 1 == ride.log.meetings.size)
  }
}

fn is_unit(v: Vector) -> Bool { v.dot(v).is_near(1.0, 1e-12) }

// With no steering, the trail has one corner for each meeting, and Snell's law holds at each.
fn check_corners(ride: Ride, scene: Scene, depths: [F64] = [1e-4]) {
  trail = ride.trail()
  expect trail.size == ride.log.meetings.size + 2
  for i, meeting in ride.log.meetings {
    (before, corner, after) = (trail[i], trail[i + 1], trail[i + 2])
    normal = meeting.approach.normal
    expect corner.place.distance_to(meeting.approach.place) < 1e-5
    check_sides(meeting, scene, normal * -1.0, depths)

    // A trapped ride ends on its last boundary.
    if after.place == corner.place { continue }
    (arrival, departure) =
      ((corner.place - before.place).unit(), (after.place - corner.place).unit())
    sideways = before.material.index * arrival.cross(normal)
    expect (corner.material.index * departure.cross(normal)).is_near(sideways, 1e-3)
    expect (departure.dot(normal) > 0.0) == (sideways.abs() > meeting.into.index)
  }
}

test "every aim at every table lists just the boundaries on its trail, in order" {
  set_time_limit(120s)
  layout = Level.all[each(0..Level.all.size)].layout()
  for half_degrees in -360..360 {
    ride = unsteered(layout, F64(half_degrees) / 2.0)
    check_ending(ride, layout.scene)
    check_stretches(ride, layout.scene)
    check_meetings(ride, layout.scene)
    check_corners(ride, layout.scene)
    check_trap_counts(ride)
  }
}

type HalfDegrees = Int where -360 <= it <= 360
type Milliseconds = Int where 0 <= it <= 100
type Turn = Int where -1 <= it <= 1

// The player holds a turn for ten frames of this length.
data Stint { turn: Turn, frame: Milliseconds }

test "so does a ride that's steered, at any frame rate" (
  level: Level,
  aim: HalfDegrees,
  stints: List<Stint>,
) {
  set_time_limit(120s)
  layout = level.layout()
  var ride = layout.launch(F64(aim) / 2.0)
  for stint in stints {
    for _ in 0..10 {
      ride.advance(layout.scene, F64(stint.frame) / 1000.0, F64(stint.turn))
    }
  }

  ride.advance(layout.scene, 120.0, 0.0)
  check_ending(ride, layout.scene)
  check_stretches(ride, layout.scene)
  check_meetings(ride, layout.scene)
  check_trap_counts(ride)
}

fn check_laid_table(seed: u32) {
  var dice = random.new(seed)
  layout = any_table(edit dice).layout()

  // Here a material can be a mere sliver, and faces within 1e-6 of each other count as touching.
  depths = [1e-7, 1e-6]
  for aim in [90.0, -90.0, 0.0, 180.0] + List.filled_by(8, _ => F64(dice.below(720) - 360) / 2.0) {
    for turn in [0.0, dice.float() * 2.0 - 1.0] {
      var ride = layout.launch(aim)
      for _ in 0..20 { ride.advance(layout.scene, 0.1, turn) }
      ride.advance(layout.scene, 120.0, 0.0)

      // Between pieces, a glint can go round for minutes.
      if ride.seconds < 120.0 { check_ending(ride, layout.scene) }
      check_stretches(ride, layout.scene)
      check_meetings(ride, layout.scene, depths: depths)
      check_trap_counts(ride)
      if turn == 0.0 { check_corners(ride, layout.scene, depths: depths) }
    }
  }
}

test "so does a ride on any table that can be laid, level or not, and steered or not" (seed: u32) {
  set_time_limit(240s)
  check_laid_table(seed)
}

test "so does one that meets two faces a hair apart, or goes round for minutes" {
  check_laid_table(each(361217659, 875885544, 4188292446, 3288428193))
}

test "the frame rate makes no difference to where an unsteered ride goes" (level: Level) {
  layout = level.layout()
  var ride = layout.launch(winning_aim(level))
  frame = 1.0 / each(24.0, 144.0)
  while ride.ending is none { ride.advance(layout.scene, frame, 0.0) }
  at_once = unsteered(layout, winning_aim(level))
  expect ride.log.meetings.size == at_once.log.meetings.size
  expect ride.ray.origin.distance_to(at_once.ray.origin) < 1e-6
}

// What all 720 unsteered rides come to: how many are seen, how many are trapped, the boundaries
// that they meet and the seconds that they take.
fn totals(level: Level) -> Text {
  rides = List.filled_by(720, i => unsteered(level.layout(), F64(i - 360) / 2.0))
  (seen, trapped) = (rides.count(it => it.is_seen()), rides.count(it => it.ending == :trapped))
  var seconds = 0.0
  for ride in rides { seconds += ride.seconds }
  "{seen} {trapped} {rides.sum(it => it.log.meetings.size)} {seconds.to_fixed(6)}"
}

// These were taken before a table could be laid by hand.
test totals {
  :tap_water       => "5 0 1527 1820.673812"
  :round_carafe    => "27 5 1883 1714.296356"
  :on_the_rocks    => "12 0 2118 1702.924461"
  :grenadine       => "7 40 2243 1973.611398"
  :cats_chandelier => "9 3 1771 1737.716179"
  :soda            => "10 0 2202 1773.111568"
  :glass_bridge    => "16 4 1762 1515.353440"
  :proposal        => "16 7 2242 1726.469356"
}

// Any moment will do, but those on a waypoint or a hair before one are the likeliest to go wrong.
fn any_moment(ride: Ride, edit dice: random.Rng) -> F64 {
  trail = ride.trail()
  stretch = dice.below(trail.size - 1)
  (from, to) = (trail[stretch].seconds, trail[stretch + 1].seconds)
  moment = [from, from + (to - from) * dice.float(), to * (1.0 - 2e-16)][dice.below(3)]
  if moment < ride.seconds { moment } else { 0.0 }
}

fn check_ends_as_before(layout: Layout, aim: F64, edit dice: random.Rng) {
  var first = layout.launch(aim)
  while first.ending is none and first.seconds < 140.0 { first.advance(layout.scene, 0.1, 0.0) }
  if first.ending is none { return }
  var again = copy first
  for _ in 0..3 {
    again = again.taken_up_at(any_moment(again, edit dice))
    again.advance(layout.scene, 150.0, 0.0)
    expect again.ending == first.ending and again.degrees_steered == 0.0
    expect again.ray.origin.distance_to(first.ray.origin) < 1e-4
    expect again.seconds.is_near(first.seconds, 1e-6)
    expect again.log.meetings.map(it => it.into) == first.log.meetings.map(it => it.into)
  }
}

test "every unsteered ride that's taken up and left alone ends as it did before" {
  set_time_limit(240s)
  layout = Level.all[each(0..Level.all.size)].layout()
  var dice = random.new(1)
  for half_degrees in -360..360 {
    check_ends_as_before(layout, F64(half_degrees) / 2.0, edit dice)
  }
}

test "so does one on any table that can be laid" (seed: u32) {
  set_time_limit(240s)
  var dice = random.new(seed)
  layout = any_table(edit dice).layout()
  for aim in [90.0, -90.0, 0.0, 180.0] + List.filled_by(4, _ => F64(dice.below(720) - 360) / 2.0) {
    check_ends_as_before(layout, aim, edit dice)
  }
}

test "so does one that goes round for minutes" {
  var dice = random.new(each(1, 2, 3))
  check_ends_as_before(merry_go_round().layout(), 90.0, edit dice)
}

// The slow way to go back is to launch again, and steer the same way until that moment.
fn flown_until(layout: Layout, aim: F64, turns: [F64], moment: F64) -> Ride {
  var ride = layout.launch(aim)
  for turn in turns {
    left = moment - ride.seconds
    if left <= 0.0 { break }

    // A frame makes all of its turn as it begins, so one that's cut short steers harder.
    ride.advance(layout.scene, min(left, 0.125), turn * 0.125 / min(left, 0.125))
  }

  ride.advance(layout.scene, max(moment - ride.seconds, 0.0), 0.0)
  ride
}

test "a steered ride that's taken up is where the replay shows it, and as if flown again" (
  level: Level,
  aim: HalfDegrees,
  seed: u32,
) {
  set_time_limit(120s)
  var dice = random.new(seed)
  layout = level.layout()
  turns = List.filled_by(24, _ => [-0.25, 0.0, 0.0, 0.25][dice.below(4)])
  ride = flown_until(layout, F64(aim) / 2.0, turns, 120.0)
  for quarter_frames in 0..120 by 7 {
    moment = F64(quarter_frames) / 32.0
    if moment >= ride.seconds { break }
    (earlier, model) =
      (ride.taken_up_at(moment), flown_until(layout, F64(aim) / 2.0, turns, moment))
    shown = replay.trail_until(ride.trail(), moment)
    expect earlier.ray.origin.distance_to(shown[shown.size - 1].place) < 1e-5
    expect earlier.ray.origin.distance_to(model.ray.origin) < 1e-5
    expect earlier.ray.heading.distance_to(model.ray.heading) < 1e-9
    expect earlier.degrees_steered.is_near(model.degrees_steered, 1e-9)
    expect earlier.log.meetings.map(it => it.into) == model.log.meetings.map(it => it.into)
  }
}

test "a way that's pieced together from many tries lists just the boundaries on its trail" (
  level: Level,
  aim: HalfDegrees,
  tries: List<Stint>,
  seed: u32,
) {
  set_time_limit(120s)
  var dice = random.new(seed)
  layout = level.layout()
  var ride = unsteered(layout, F64(aim) / 2.0)
  for stint in tries {
    ride = ride.taken_up_at(any_moment(ride, edit dice))
    for _ in 0..10 {
      ride.advance(layout.scene, F64(stint.frame) / 1000.0, F64(stint.turn))
    }

    ride.advance(layout.scene, 120.0, 0.0)
  }

  check_ending(ride, layout.scene)
  check_stretches(ride, layout.scene)
  check_meetings(ride, layout.scene)
  check_trap_counts(ride)
}
