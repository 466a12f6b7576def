// The glint, and the lines that show where it has been and where it's going.
import ../ride { Ride, Waypoint }
import ../vector { Vector }
import ./paths

pub fn course(trail: [Waypoint]) -> Text { paths.line(trail.map(waypoint => waypoint.place)) }

pub view Trail(trail: [Waypoint]) {
  live line = course(trail)

  <path class="trail-glow" d={@line}/>
  <path class="trail" d={@line}/>
}

pub view Forecast(scout: Ride) {
  <path class="forecast" d={course(scout.trail())}/>
}

pub view Glint(place: Vector) {
  <g class="glint" transform={paths.moved_to(place)}>
    <circle r="34" fill="url(#glow)"/>
    <path
      class="sparkle"
      d="M 0 -15 Q 1.5 -1.5 15 0 Q 1.5 1.5 0 15 Q -1.5 1.5 -15 0 Q -1.5 -1.5 0 -15"
    />
  </g>
}
