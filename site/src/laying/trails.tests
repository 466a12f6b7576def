// Rides on generated laid tables, checked by a walk along their trails.
import random
import ../helpers/laid_tables { any_table }
import ../helpers/trail_checks {
  check_corners, check_ending, check_meetings, check_stretches, check_trap_counts,
}

fn check_laid_table(seed: u32) {
  var dice = random.new(seed)
  layout = any_table(edit dice).layout()

  // Here a material can be a mere sliver, and faces within 1e-6 of each other count as touching.
  depths = [1e-7, 1e-6]
  for aim in [90.0, -90.0, 0.0, 180.0] + List.filled_by(8, _ => F64(dice.below(720) - 360) / 2.0) {
    for turn in [0.0, dice.float() * 2.0 - 1.0] {
      var ride = layout.launch(aim)
      for _ in 0..20 { ride.advance(layout.scene, 0.1, turn) }
      ride.advance(layout.scene, 120.0, 0.0)

      // Between pieces, a glint can go round for minutes.
      if ride.seconds < 120.0 { check_ending(ride, layout.scene) }
      check_stretches(ride, layout.scene)
      check_meetings(ride, layout.scene, depths: depths)
      check_trap_counts(ride)
      if turn == 0.0 { check_corners(ride, layout.scene, depths: depths) }
    }
  }
}

test "on any laid table, a ride lists just the boundaries on its trail, whether steered or not" (
  seed: u32,
) {
  set_time_limit(240s)
  check_laid_table(seed)
}

test "a ride lists just its trail's boundaries when faces are a hair apart, or it lasts minutes" {
  check_laid_table(each(361217659, 875885544, 4188292446, 3288428193))
}
