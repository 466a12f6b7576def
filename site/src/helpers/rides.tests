// Rides by the rules alone, with no page.
import ../layouts { Layout }
import ../ride { Ride }
import ../vector { Vector }

// Rides every aim, holding one turn all the way, and keeps the rides that reach the eye.
pub fn rides_seen(layout: Layout, turn: F64) -> List<Ride> {
  var seen = List<Ride>()
  for half_degrees in -360..360 {
    var ride = layout.launch(F64(half_degrees) / 2.0)
    while ride.ending is none { ride.advance(layout.scene, 0.1, turn) }
    if ride.is_seen() { seen.push(ride) }
  }

  seen
}

// Walks along a line, by steps of 2 units at most.
pub fn steps_along(corners: [Vector]) -> List<Vector> {
  var points: List<Vector> = [corners[0]]
  for i in 1..corners.size {
    stretch = corners[i] - corners[i - 1]
    steps = (stretch.length() / 2.0).ceil().to_int_clamped(0, 1000)
    for step in 1..=steps {
      points.push(corners[i - 1] + stretch * (F64(step) / F64(steps)))
    }
  }

  points
}
