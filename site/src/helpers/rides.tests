// Rides by the rules alone, with no page.
import ../layouts { Layout }
import ../ride { Ride }
import ../vector { Vector }

// A place on the aim's slider, in half degrees, which may be either end.
pub type SliderStop = Int where -360 <= it <= 360

pub type Milliseconds = Int where 0 <= it <= 100
pub type Turn = Int where -1 <= it <= 1

// The player holds a turn for ten frames of this length.
pub data Stint { turn: Turn, frame: Milliseconds }

pub fn unsteered(layout: Layout, aim: F64, seconds: F64 = 120.0) -> Ride {
  var ride = layout.launch(aim)
  ride.advance(layout.scene, seconds, 0.0)
  ride
}

// Rides every aim, holding one turn all the way, and keeps the rides that reach the eye.
pub fn rides_seen(layout: Layout, turn: F64) -> List<Ride> {
  var seen = List<Ride>()
  for half_degrees in -360..360 {
    var ride = layout.launch(F64(half_degrees) / 2.0)
    while ride.ending is none { ride.advance(layout.scene, 0.1, turn) }
    if ride.is_seen() { seen.push(ride) }
  }

  seen
}

// Each meeting in a few words, such as "water 30.0 glass 25.9".
pub fn story(ride: Ride) -> List<Text> {
  ride.log.meetings.map(meeting => {
    after = meeting.material_after().name
    "{meeting.from.name} {meeting.angle_in().to_fixed(1)} {after} {meeting.angle_out().to_fixed(1)}"
  })
}

// What the replay's list should say, such as "1 Water → Glass bends 15.7° 13.7°".
pub fn rows_for(ride: Ride) -> List<Text> {
  List.filled_by(ride.log.meetings.size, i => {
    meeting = ride.log.meetings[i]
    verdict = if meeting.is_reflection() { "reflects" } else { "bends" }
    angles = "{meeting.angle_in().to_fixed(1)}° {meeting.angle_out().to_fixed(1)}°"
    "{i + 1} {meeting.from.label} → {meeting.into.label} {verdict} {angles}"
  })
}

// Walks along a line, by steps of 2 units at most.
pub fn steps_along(corners: [Vector]) -> List<Vector> {
  var points: List<Vector> = [corners[0]]
  for i in 1..corners.size {
    stretch = corners[i] - corners[i - 1]
    steps = (stretch.length() / 2.0).ceil().to_int_clamped(0, 1000)
    for step in 1..=steps {
      points.push(corners[i - 1] + stretch * (F64(step) / F64(steps)))
    }
  }

  points
}

// The list after a ride at 80° at Tap Water. The figures come from Snell's law, worked for a wall
// that leans out by 5.75 degrees.
pub const tap_water_cells: List<Text> = [
  "1", "Water → Glass", "bends", "15.7°", "13.7°",
  "2", "Glass → Air", "bends", "13.7°", "21.2°",
]
