// The person whose eye the glint is trying to reach.
import ../scene { tabletop }
import ../tableware { eye_radius, head_center, head_radius }
import ../vector { Vector }
import ./paths

// `gaze` is the unit vector that they look along.
pub view Guest(eye: Vector, gaze: Vector) {
  <g class="guest" transform={paths.moved_to(eye)}>
    <path class="skin shaded" d="M 30 60 h 48 v 50 h -48 Z"/>
    <path
      class="coat"
      d="M 26 96 q 30 14 58 -4 q 62 10 70 60 L 164 {tabletop - eye.y} H -32 L -14 150 q 4 -42 40 -54"
    />
    <path class="sleeve" d="M 76 150 q 10 90 -10 130 q -20 30 -60 40"/>
    <circle class="skin" cx={head_center.x} cy={head_center.y} r={head_radius}/>
    <path class="skin" d="M -12 14 q -6 12 -13 20 q -2 8 16 9 Z"/>
    <path
      class="hair"
      d="M 0 -30 q 24 -30 66 -20 q 48 14 46 66 q -2 30 -22 46 q -6 -26 -10 -46 q -22 -4 -26 -34 q -28 2 -54 -12 M 88 -46 a 22 22 0 1 1 24 30 Z"
    />
    <circle class="skin shaded" cx="66" cy="22" r="10"/>
    <circle class="cheek" cx="24" cy="36" r="11"/>
    <path class="mouth" d="M -2 55 q 12 5 22 -1"/>
    <circle class="white" r="16"/>
    <g class="iris" transform={paths.moved_to(gaze * 7.0)}>
      <circle r="8"/>
      <circle class="pupil" r="4.5"/>
    </g>
    <circle class="target" r={eye_radius}/>
  </g>
}
