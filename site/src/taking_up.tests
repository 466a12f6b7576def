// Taking a ride up, by the rules alone. riding_on.tests does that on the page.
import random
import ./helpers/laid_tables { any_table, merry_go_round }
import ./helpers/rides { SliderStop, Stint, story, unsteered }
import ./helpers/trail_checks { check_ending, check_meetings, check_stretches, check_trap_counts }
import ./layouts { Layout }
import ./levels { Level }
import ./replay
import ./ride { Ride, cube, launched, tank }
import ./vector { at }

// It goes straight for a second, and is then steered right to the end, by frames of 1/8 second.
fn steered_through_tank() -> Ride {
  var ride = launched(tank, 200.0, 300.0, 90.0)
  ride.advance(tank, 1.0, 0.0)
  while ride.ending is none { ride.advance(tank, 0.125, 1.0) }
  ride
}

test "a ride that's taken up has the place, the time and the boundaries of that moment" {
  var ride = launched(tank, 200.0, 300.0, 90.0)
  ride.advance(tank, 60.0, 0.0)

  // It has crossed 100 of water, in 133/170 of a second, and then 37/1.52 of glass.
  earlier = ride.taken_up_at(1.0)
  expect earlier.ray.origin.distance_to(at(324.342, 300.0)) < 1e-3
  expect earlier.seconds == 1.0 and earlier.ending is none
  expect story(earlier) == ["water 0.0 glass 0.0"]
  expect earlier.trail().map(waypoint => waypoint.material) == [:water, :glass, :glass]
}

test "a ride that's taken up at 0 s is as it was launched, even if it was steered at once" {
  var ride = launched(tank, 200.0, 300.0, 90.0)
  while ride.ending is none { ride.advance(tank, 0.1, -1.0) }
  expect ride.taken_up_at(0.0) == launched(tank, 200.0, 300.0, 90.0)
}

test "steering from before the moment is kept, and a turn that begins at it isn't" {
  ride = steered_through_tank()
  for (seconds, degrees) in [(0.5, 0.0), (1.0, 0.0), (1.001, 0.375), (1.125, 0.375), (1.5, 1.5)] {
    earlier = ride.taken_up_at(seconds)
    expect earlier.degrees_steered == degrees
    expect earlier.ray.heading.bearing().is_near(90.0 + degrees, 1e-9)
  }
}

test "a boundary is met once, whether the ride is taken up on it or a hair to either side" {
  var ride = launched(tank, 200.0, 300.0, 100.0)
  ride.advance(tank, 60.0, 0.0)
  (boundary, hair) = (each(0, 1), each(-1e-8, -3e-16, 0.0, 3e-16))
  var again = ride.taken_up_at(ride.log.meetings[boundary].approach.seconds + hair)
  expect again.log.meetings.size == if hair < 0.0 { boundary } else { boundary + 1 }
  again.advance(tank, 60.0, 0.0)
  expect story(again) == story(ride) and again.ending == :struck(:wall)
}

test "a trapped ride that's taken up keeps its reflections so far, and is trapped again" {
  var ride = launched(cube, 150.0, 200.0, 45.0)
  ride.advance(cube, 60.0, 0.0)
  var again = ride.taken_up_at(ride.seconds - 1e-12)
  expect again.ending is none and again.log.reflections_since_air() == 9
  again.advance(cube, 0.1, 0.0)
  expect again.ending == :trapped and story(again) == story(ride)
}

test "no boundary is skipped by taking the ride up a hair before it, time after time" {
  var ride = launched(tank, 200.0, 300.0, each(80.0, 90.0, 100.0))
  ride.advance(tank, 60.0, 0.0)
  first = story(ride)
  for _ in 0..5 {
    ride = ride.taken_up_at(ride.log.meetings[0].approach.seconds - 3e-16)
    ride.advance(tank, 60.0, 0.0)
    expect story(ride) == first
  }
}

test "taking a ride up over and over is no way to turn faster" {
  var ride = launched(tank, 500.0, 300.0, 90.0)
  for try_number in 1..=100 {
    while ride.ending is none { ride.advance(tank, 0.1, 1.0) }
    ride = ride.taken_up_at(F64(try_number) / 100.0)

    // It's never ahead by more than the frame that it's in.
    expect 3.0 * ride.seconds - 1e-9 <= ride.degrees_steered <= 3.0 * (ride.seconds + 0.1) + 1e-9
    expect ride.ray.heading.bearing().is_near(90.0 + ride.degrees_steered, 1e-9)
  }
}

test "a ride that's taken up in a frame that turned steers again once that frame is over" {
  // A boundary is met at 0.782 s, which is in the frame from 0.75 s to 0.875 s.
  var ride = launched(tank, 200.0, 300.0, 90.0)
  while ride.ending is none { ride.advance(tank, 0.125, 1.0) }
  var again = ride.taken_up_at(each(0.765625, 0.8125))
  again.advance(tank, 0.03125, -1.0)
  expect again.degrees_steered == 2.625
  again.advance(tank, 1.0 - again.seconds, -1.0)
  expect again.degrees_steered == 3.0
}

// Any moment will do, but those on a waypoint or a hair before one are the likeliest to go wrong.
fn any_moment(ride: Ride, edit dice: random.Rng) -> F64 {
  trail = ride.trail()
  stretch = dice.below(trail.size - 1)
  (from, to) = (trail[stretch].seconds, trail[stretch + 1].seconds)
  moment = [from, from + (to - from) * dice.float(), to * (1.0 - 2e-16)][dice.below(3)]
  if moment < ride.seconds { moment } else { 0.0 }
}

fn check_ends_as_before(layout: Layout, aim: F64, edit dice: random.Rng) {
  var first = layout.launch(aim)
  while first.ending is none and first.seconds < 140.0 { first.advance(layout.scene, 0.1, 0.0) }
  if first.ending is none { return }
  var again = copy first
  for _ in 0..3 {
    again = again.taken_up_at(any_moment(again, edit dice))
    again.advance(layout.scene, 150.0, 0.0)
    expect again.ending == first.ending and again.degrees_steered == 0.0
    expect again.ray.origin.distance_to(first.ray.origin) < 1e-4
    expect again.seconds.is_near(first.seconds, 1e-6)
    expect again.log.meetings.map(it => it.into) == first.log.meetings.map(it => it.into)
  }
}

test "every unsteered ride that's taken up and left alone ends as it did before" {
  set_time_limit(240s)
  layout = Level.all[each(0..Level.all.size)].layout()
  var dice = random.new(1)
  for half_degrees in -360..360 {
    check_ends_as_before(layout, F64(half_degrees) / 2.0, edit dice)
  }
}

test "on any laid table, an unsteered ride that's taken up ends as it did before" (seed: u32) {
  set_time_limit(240s)
  var dice = random.new(seed)
  layout = any_table(edit dice).layout()
  for aim in [90.0, -90.0, 0.0, 180.0] + List.filled_by(4, _ => F64(dice.below(720) - 360) / 2.0) {
    check_ends_as_before(layout, aim, edit dice)
  }
}

test "an unsteered ride that goes round for minutes, and is taken up, ends as it did before" {
  var dice = random.new(each(1, 2, 3))
  check_ends_as_before(merry_go_round().layout(), 90.0, edit dice)
}

// The slow way to go back is to launch again, and steer the same way until that moment.
fn flown_until(layout: Layout, aim: F64, turns: [F64], moment: F64) -> Ride {
  var ride = layout.launch(aim)
  for turn in turns {
    left = moment - ride.seconds
    if left <= 0.0 { break }

    // A frame makes all of its turn as it begins, so one that's cut short steers harder.
    ride.advance(layout.scene, min(left, 0.125), turn * 0.125 / min(left, 0.125))
  }

  ride.advance(layout.scene, max(moment - ride.seconds, 0.0), 0.0)
  ride
}

test "a steered ride that's taken up is where the replay shows it, and as if flown again" (
  level: Level,
  half_degrees: SliderStop,
  seed: u32,
) {
  set_time_limit(120s)
  var dice = random.new(seed)
  layout = level.layout()
  turns = List.filled_by(24, _ => [-0.25, 0.0, 0.0, 0.25][dice.below(4)])
  ride = flown_until(layout, F64(half_degrees) / 2.0, turns, 120.0)
  for quarter_frames in 0..120 by 7 {
    moment = F64(quarter_frames) / 32.0
    if moment >= ride.seconds { break }
    (earlier, model) =
      (ride.taken_up_at(moment), flown_until(layout, F64(half_degrees) / 2.0, turns, moment))
    shown = replay.trail_until(ride.trail(), moment)
    expect earlier.ray.origin.distance_to(shown[shown.size - 1].place) < 1e-5
    expect earlier.ray.origin.distance_to(model.ray.origin) < 1e-5
    expect earlier.ray.heading.distance_to(model.ray.heading) < 1e-9
    expect earlier.degrees_steered.is_near(model.degrees_steered, 1e-9)
    expect earlier.log.meetings.map(it => it.into) == model.log.meetings.map(it => it.into)
  }
}

test "a way that's pieced together from many tries lists just the boundaries on its trail" (
  level: Level,
  half_degrees: SliderStop,
  tries: List<Stint>,
  seed: u32,
) {
  set_time_limit(120s)
  var dice = random.new(seed)
  layout = level.layout()
  var ride = unsteered(layout, F64(half_degrees) / 2.0)
  for stint in tries {
    ride = ride.taken_up_at(any_moment(ride, edit dice))
    for _ in 0..10 {
      ride.advance(layout.scene, F64(stint.frame) / 1000.0, F64(stint.turn))
    }

    ride.advance(layout.scene, 120.0, 0.0)
  }

  check_ending(ride, layout.scene)
  check_stretches(ride, layout.scene)
  check_meetings(ride, layout.scene)
  check_trap_counts(ride)
}
