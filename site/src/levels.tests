import ./helpers/rides { SliderStop, Stint, unsteered }
import ./helpers/trail_checks {
  check_corners, check_ending, check_meetings, check_stretches, check_trap_counts,
}
import ./hints { winning_aim }

test "every table can be won without steering, but not from the aim that it starts with" (
  level: Level,
) {
  layout = level.layout()
  expect unsteered(layout, winning_aim(level)).is_seen()
  expect not unsteered(layout, layout.first_aim).is_seen()
}

test "a shallow approach is trapped in the grenadine" {
  expect unsteered(Level.grenadine.layout(), each(42.5, 45.0, 47.5, -45.0)).ending == :trapped
}

test "every aim at every table lists just the boundaries on its trail, in order" {
  set_time_limit(120s)
  layout = Level.all[each(0..Level.all.size)].layout()
  for half_degrees in -360..360 {
    ride = unsteered(layout, F64(half_degrees) / 2.0)
    check_ending(ride, layout.scene)
    check_stretches(ride, layout.scene)
    check_meetings(ride, layout.scene)
    check_corners(ride, layout.scene)
    check_trap_counts(ride)
  }
}

test "a steered ride lists just the boundaries on its trail, at any frame rate" (
  level: Level,
  half_degrees: SliderStop,
  stints: List<Stint>,
) {
  set_time_limit(120s)
  layout = level.layout()
  var ride = layout.launch(F64(half_degrees) / 2.0)
  for stint in stints {
    for _ in 0..10 {
      ride.advance(layout.scene, F64(stint.frame) / 1000.0, F64(stint.turn))
    }
  }

  ride.advance(layout.scene, 120.0, 0.0)
  check_ending(ride, layout.scene)
  check_stretches(ride, layout.scene)
  check_meetings(ride, layout.scene)
  check_trap_counts(ride)
}

test "the frame rate makes no difference to where an unsteered ride goes" (level: Level) {
  layout = level.layout()
  var ride = layout.launch(winning_aim(level))
  frame = 1.0 / each(24.0, 144.0)
  while ride.ending is none { ride.advance(layout.scene, frame, 0.0) }
  at_once = unsteered(layout, winning_aim(level))
  expect ride.log.meetings.size == at_once.log.meetings.size
  expect ride.ray.origin.distance_to(at_once.ray.origin) < 1e-6
}

// What all 720 unsteered rides come to: how many are seen, how many are trapped, the boundaries
// that they meet and the seconds that they take.
fn totals(level: Level) -> Text {
  rides = List.filled_by(720, i => unsteered(level.layout(), F64(i - 360) / 2.0))
  (seen, trapped) = (rides.count(it => it.is_seen()), rides.count(it => it.ending == :trapped))
  var seconds = 0.0
  for ride in rides { seconds += ride.seconds }
  "{seen} {trapped} {rides.sum(it => it.log.meetings.size)} {seconds.to_fixed(6)}"
}

// These were taken before a table could be laid by hand.
test totals {
  :tap_water       => "5 0 1527 1820.673812"
  :round_carafe    => "27 5 1883 1714.296356"
  :on_the_rocks    => "12 0 2118 1702.924461"
  :grenadine       => "7 40 2243 1973.611398"
  :cats_chandelier => "9 3 1771 1737.716179"
  :soda            => "10 0 2202 1773.111568"
  :glass_bridge    => "16 4 1762 1515.353440"
  :proposal        => "16 7 2242 1726.469356"
}
