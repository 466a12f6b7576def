import ./hints { special_aim }

// Steers one way for some tenths of a second, and then lets the ride run out.
fn stars_for(level: Level, aim: F64, turn: ride.Steering = 0.0, tenths: Int = 0) -> List<Star> {
  layout = level.layout()
  var glint = layout.launch(aim)
  for _ in 0..tenths { glint.advance(layout.scene, 0.1, turn) }
  glint.advance(layout.scene, 120.0, 0.0)
  won_by(glint, level)
}

test "the first table's special is for steering, which rules out the star for not steering" {
  expect stars_for(:tap_water, 80.0) == [:seen, :hands_off]
  expect stars_for(:tap_water, 75.0, turn: 1.0, tenths: 20) == [:seen]
  expect stars_for(:tap_water, special_aim(:tap_water), turn: 1.0, tenths: 34) == [:seen, :special]
  expect stars_for(:tap_water, 60.0, turn: -1.0, tenths: 34).is_empty()
}

test "every other special can be won by aim alone" {
  level = Level.all[each(1..Level.all.size)]
  expect stars_for(level, special_aim(level)) == [:seen, :special, :hands_off]
}

test "a route that falls short of the special doesn't win it" {
  (level, aim) = each(
    (Level.round_carafe, 88.0),
    (Level.on_the_rocks, 30.0),
    (Level.grenadine, 40.0),
    (Level.soda, 75.0),
    (Level.glass_bridge, 63.0),
    (Level.proposal, 72.0),
  )

  expect stars_for(level, aim) == [:seen, :hands_off]
}
