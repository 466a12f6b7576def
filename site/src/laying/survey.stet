// Tries every aim at a laid table, to count those that reach the eye.
import ../layouts { Layout }

// An aim as a whole number, so that 161 is 80.5°. These are all that the player can choose from.
pub type HalfDegrees = Int where -360 <= it < 360
pub const aim_count = 720

// Light can go round for ever between pieces, so a ride gets this many seconds.
const patience = 60.0

pub fn winning_aims(layout: Layout) -> List<HalfDegrees> {
  // Each aim that gets there is listed once, and no other is.
  claim every half_degrees: HalfDegrees {
    result.has(half_degrees) == is_seen_from(layout, half_degrees)
  }

  claim every i in 1..result.size { result[i - 1] < result[i] }

  var found = List<HalfDegrees>()
  for half_degrees in -360..360 {
    if is_seen_from(layout, half_degrees) { found.push(half_degrees) }
  }

  found
}

fn is_seen_from(layout: Layout, half_degrees: HalfDegrees) -> Bool {
  var ride = layout.launch(F64(half_degrees) / 2.0)
  ride.advance(layout.scene, patience, 0.0)
  ride.is_seen()
}
