import ./helpers/rides { unsteered }
import ./hints { special_aim }
import ./replay

// Steers one way for some tenths of a second, and then lets the ride run out.
fn stars_for(level: Level, aim: F64, turn: ride.Steering = 0.0, tenths: Int = 0) -> List<Star> {
  layout = level.layout()
  var glint = layout.launch(aim)
  for _ in 0..tenths { glint.advance(layout.scene, 0.1, turn) }
  glint.advance(layout.scene, 120.0, 0.0)
  won_by(glint, level)
}

test "the first table's special is for steering, which rules out the star for not steering" {
  expect stars_for(:tap_water, 80.0) == [:seen, :hands_off]
  expect stars_for(:tap_water, 75.0, turn: 1.0, tenths: 20) == [:seen]
  expect stars_for(:tap_water, special_aim(:tap_water), turn: 1.0, tenths: 34) == [:seen, :special]
  expect stars_for(:tap_water, 60.0, turn: -1.0, tenths: 34).is_empty()
}

test "every other special can be won by aim alone" {
  level = Level.all[each(1..Level.all.size)]
  expect stars_for(level, special_aim(level)) == [:seen, :special, :hands_off]
}

test "a route that falls short of the special doesn't win it" {
  (level, aim) = each(
    (Level.round_carafe, 88.0),
    (Level.on_the_rocks, 30.0),
    (Level.grenadine, 40.0),
    (Level.soda, 75.0),
    (Level.glass_bridge, 63.0),
    (Level.proposal, 72.0),
  )

  expect stars_for(level, aim) == [:seen, :hands_off]
}

test "the star for steering takes all ten degrees" {
  expect stars_for(:tap_water, 73.0, turn: 1.0, tenths: 33) == [:seen]

  // That's 9.996 degrees, which the page shows as 10.0.
  expect stars_for(:tap_water, 73.0, turn: 0.98, tenths: 34) == [:seen, :special]
}

// Each table's goal as the page words it, judged from the replay's rows and the straw's height.
fn meets_goal(glint: Ride, level: Level) -> Bool {
  rows = replay.rows(glint.log)
  crossings = rows.filter(row => not row.is_reflection)
  straw = illusion.of(glint, level.layout().scene) else return false
  match level {
    :tap_water => false
    :round_carafe => straw.place.y.is_near(600.0, 1e-6)
    :on_the_rocks => crossings.count(row => row.into == :ice) >= 2
    :grenadine => rows.size - crossings.size >= 2
    :cats_chandelier => straw.place.y.is_near(56.0, 1e-6)
    :soda => rows.size >= 6
    :glass_bridge => rows.size - crossings.size >= 4
    :proposal => crossings.any(row => row.into == :diamond)
  }
}

test "every aim wins the second star just when it does what the table asks" {
  level = Level.all[each(0..Level.all.size)]
  layout = level.layout()
  for half_degrees in -360..360 {
    glint = unsteered(layout, F64(half_degrees) / 2.0)
    expect won_by(glint, level).has(:special) == meets_goal(glint, level)
  }
}
