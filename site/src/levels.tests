import ./ride { Ride }

fn ridden(level: Level, aim: F64) -> Ride {
  layout = level.layout()
  var ride = layout.launch(aim)
  ride.advance(layout.scene, 120.0, 0.0)
  ride
}

table winning_aim(level: Level) -> F64 {
  :tap_water       => 80.0
  :round_carafe    => 88.0
  :on_the_rocks    => 30.0
  :grenadine       => 40.0
  :cats_chandelier => 67.0
  :soda            => 75.0
  :glass_bridge    => 71.0
  :proposal        => 72.0
}

test "every table can be won without steering, but not from the aim that it starts with" (
  level: Level,
) {
  expect ridden(level, winning_aim(level)).is_seen()
  expect not ridden(level, level.layout().first_aim).is_seen()
}

test "a shallow approach is trapped in the grenadine" {
  expect ridden(:grenadine, each(42.5, 45.0, 47.5, -45.0)).ending == :trapped
}
