import random
import ../helpers/laid_tables { any_table, block_and_prism, bubble, laid, merry_go_round, table_of }
import ../helpers/rides { unsteered }
import ../ride { Ride }
import ./arrangement { Arrangement, start }

fn degrees(arranged: Arrangement) -> List<F64> {
  winning_aims(arranged.layout()).map(half_degrees => F64(half_degrees) / 2.0)
}

test "the count follows the drink and the eye" {
  expect degrees(start()).size == 5
  expect degrees(start().after(:pour(:syrup))).size == 7
  expect degrees(start().after(:pour(:syrup)).after(:seat(20))).size == 5
}

test "the count follows a prism as it's turned" {
  expect degrees(table_of([laid(:block, "wood", 6.0, 35.0, 11.0)])).is_empty()
  expect degrees(block_and_prism()) == [35.0, 35.5, 36.0]
  expect degrees(block_and_prism(turn: 10)) == [33.5, 34.0]
  expect degrees(block_and_prism(turn: 20)).is_empty()
}

test "a bubble counts only if it's added after the block that it's in" {
  expect degrees(bubble()).size == 1
  expect degrees(table_of(bubble().pieces.reversed())).size == 6
}

// As the page rides it, a frame at a time.
fn by_frames(layout: Layout, aim: F64, frame: F64) -> Ride {
  var ride = layout.launch(aim)
  while ride.ending is none and ride.seconds < 60.0 {
    ride.advance(layout.scene, min(frame, 60.0 - ride.seconds), 0.0)
  }

  ride
}

test "on any table, the aims that are counted are those that get there a frame at a time" {
  set_time_limit(240s)
  var dice = random.new(each(0..60))
  layout = any_table(edit dice).layout()
  winning = winning_aims(layout)

  // The page can aim at 180° as well as -180°, which is the same way.
  for half_degrees in -360..=360 {
    ride = by_frames(layout, F64(half_degrees) / 2.0, 0.1)
    expect ride.is_seen() == winning.has(if half_degrees == 360 { -360 } else { half_degrees })
  }
}

test "along a face or into a corner, the frame rate makes no difference" (seed: u32) {
  set_time_limit(240s)
  var dice = random.new(seed)
  layout = any_table(edit dice).layout()
  for aim in [90.0, -90.0] {
    (at_once, framed) =
      (by_frames(layout, aim, 60.0), by_frames(layout, aim, 0.02 + dice.float() * 0.08))
    expect framed.ending == at_once.ending and framed.log.meetings.size == at_once.log.meetings.size
    expect framed.ray.origin.distance_to(at_once.ray.origin) < 1e-3
  }
}

test "an aim that gets there after 54 seconds is counted, and one that takes 130 isn't" {
  layout = merry_go_round().layout()
  for (half_degrees, seconds, is_counted) in [(-180, "53.8", true), (180, "129.8", false)] {
    ride = unsteered(layout, F64(half_degrees) / 2.0, seconds: 600.0)
    expect ride.is_seen() and ride.seconds.to_fixed(1) == seconds
    expect winning_aims(layout).has(half_degrees) == is_counted
  }
}
