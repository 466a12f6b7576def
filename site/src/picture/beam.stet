// The glint, and the lines that show where it has been and where it's going.
import ../hints { Hint }
import ../logbook { Meeting }
import ../ride { Waypoint }
import ../vector { Vector }
import ./paths

fn course(trail: [Waypoint]) -> Text { paths.line(trail.map(waypoint => waypoint.place)) }

pub view Trail(trail: [Waypoint]) {
  live line = course(trail)

  <path class="trail-glow" d={@line}/>
  <path class="trail" d={@line}/>
}

pub view OldTrail(trail: [Waypoint]) {
  <path class="old-trail" d={course(trail)}/>
}

pub view HintFan(hint: Hint, source: Vector) {
  <path
    class="hint-fan"
    d={paths.wedge(hint.from, hint.to, 170.0)}
    transform={paths.moved_to(source)}
  />
}

pub view Forecast(trail: [Waypoint]) {
  <path class="forecast" d={course(trail)}/>
}

// Marks a boundary that has been met, with a ripple as it happens.
pub view Splash(meeting: Meeting) {
  <g class="splash material-{meeting.into.name}" transform={paths.moved_to(meeting.approach.place)}>
    <circle class="ripple" r="36"/>
    <circle r="3.5"/>
  </g>
}

pub view Glint(place: Vector) {
  <g class="glint" transform={paths.moved_to(place)}>
    <circle r="34" fill="url(#glow)"/>
    <path
      class="sparkle"
      d="M 0 -15 Q 1.5 -1.5 15 0 Q 1.5 1.5 0 15 Q -1.5 1.5 -15 0 Q -1.5 -1.5 0 -15"
    />
  </g>
}
