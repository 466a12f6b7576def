// Tries every aim at a laid table, to count those that reach the eye.
import ../layouts { Layout }

// An aim, in half degrees. These are all that the player can choose from.
pub type Aim = Int where -360 <= it < 360
pub const aim_count = 720

// Light can go round for ever between pieces, so a ride gets this many seconds.
const patience = 60.0

pub fn winning_aims(layout: Layout) -> List<Aim> {
  // Each aim that gets there is listed once, and no other is.
  claim every aim: Aim { result.has(aim) == is_seen_from(layout, aim) }
  claim every i in 1..result.size { result[i - 1] < result[i] }

  var found = List<Aim>()
  for aim in -360..360 {
    if is_seen_from(layout, aim) { found.push(aim) }
  }

  found
}

fn is_seen_from(layout: Layout, aim: Aim) -> Bool {
  var ride = layout.launch(F64(aim) / 2.0)
  ride.advance(layout.scene, patience, 0.0)
  ride.is_seen()
}
