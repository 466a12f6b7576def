// A close look at one boundary: the next on the way, or the one that a replay has come to.
import ../game
import ../logbook { Meeting }
import ../optics
import ../picture/paths
import ../playback
import ../vector { Vector }
import ../words
import ./swatch { Sides }

const radius = 80.0

live meeting: Meeting? = if game.phase == :ended {
  game.glint.log.meetings[..playback.boundaries_met].last()
} else {
  game.way_ahead.next_meeting
}

live title: Text = if game.phase != :ended {
  "Next boundary"
} else if playback.boundaries_met == 0 {
  "Setting off"
} else {
  "Boundary {playback.boundaries_met}"
}

pub view Loupe() {
  live material = playback.glint.material

  <section class="panel loupe">
    <h3>
      {@title} <small>"In {@material.name}, at {words.speed_in(@material)} speed"</small>
    </h3>
    <div class="closeup">
      if @meeting is some(meeting) {
        <Diagram meeting={meeting}/>
        <Readings meeting={meeting}/>
      } else {
        <p class="muted">
          if game.phase == :ended {
            "No boundary has been met yet."
          } else {
            "There's none close ahead."
          }
        </p>
      }
    </div>
  </section>
}

view Readings(meeting: Meeting) {
  <div class="readings">
    <p class="sides"><Sides from={meeting.from} into={meeting.into}/></p>
    <p>"Comes in at {meeting.angle_in().to_fixed(1)}°"</p>
    <p class="verdict">
      if meeting.is_reflection() {
        "Reflects"
      } else {
        "Bends to {meeting.angle_out().to_fixed(1)}°"
      }
    </p>
    <p class="muted">
      if optics.critical_angle(meeting.from, meeting.into) is some(limit) {
        "Only light within the bright wedge, under {limit.to_fixed(1)}°, gets through."
      } else {
        "{meeting.into.label} is denser, so light gets in at any angle."
      }
    </p>
  </div>
}

// The boundary is drawn at the same slope as it has on the table.
view Diagram(meeting: Meeting) {
  live normal = meeting.approach.normal
  live arrival = meeting.approach.heading * -radius
  live departure = meeting.heading_after() * (radius - 8.0)

  <svg viewBox="-82 -82 164 164" role="img" aria-label="The light's path at this boundary">
    <path class="side material-{meeting.from.name}" d={wedge(@normal, 90.0)}/>
    <path class="side material-{meeting.into.name}" d={wedge(@normal * -1.0, 90.0)}/>
    if optics.critical_angle(meeting.from, meeting.into) is some(limit) {
      <path class="way-through" d={wedge(@normal, limit)}/>
    }
    <path class="surface" d={diameter(@normal.quarter_turned())}/>
    <path class="normal" d={diameter(@normal)}/>
    <path class="ray" d={paths.line([@arrival, Vector {}, @departure])}/>
    <path
      class="arrowhead"
      d="M 0 -7 L 6 7 H -6 Z"
      transform="{paths.moved_to(@departure)} rotate({@departure.bearing()})"
    />
    <circle class="rim" r={radius}/>
  </svg>
}

fn diameter(direction: Vector) -> Text { paths.line([direction * radius, direction * -radius]) }

// A slice of the lens that spreads `degrees` to each side of `middle`.
fn wedge(middle: Vector, degrees: F64) -> Text {
  paths.wedge(middle.bearing() - degrees, middle.bearing() + degrees, radius)
}
