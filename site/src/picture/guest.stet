// Whoever's eye the glint is trying to reach. Each is drawn round the eye, facing left.
import ../levels { Guest }
import ../scene { tabletop }
import ../tableware { eye_radius, head_center, head_radius }
import ../vector { Vector }
import ./paths

// `gaze` is the unit vector that they look along. They're startled while they have a `remark`.
pub view Portrait(guest: Guest, eye: Vector, gaze: Vector, remark: Str? = none) {
  <g class="guest-{guest.name}" transform={paths.moved_to(eye)}>
    if guest == :cat {
      <Cat height={tabletop - eye.y}/>
    } else {
      <Person guest={guest} height={tabletop - eye.y} is_startled={remark is not none}/>
    }
    <circle class="white" r="16"/>
    <g class="iris" transform={paths.moved_to(gaze * 7.0)}>
      <circle r="8"/>
      <ellipse class="pupil" rx={if guest == :cat { 2.5 } else { 4.5 }} ry="5"/>
    </g>
    if remark is some(words) {
      <g class="remark">
        <path d="M -50 -150 h 190 a 22 22 0 0 1 0 44 h -92 l -14 22 l -6 -22 h -78 a 22 22 0 0 1 0 -44"/>
        <text x="45" y="-121">{words}</text>
      </g>
    } else {
      <circle class="target" r={eye_radius}/>
    }
  </g>
}

view Person(guest: Guest, height: F64, is_startled: Bool) {
  <path class="skin shaded" d="M 30 60 h 48 v 50 h -48 Z"/>
  <path
    class="coat"
    d="M 26 96 q 30 14 58 -4 q 62 10 70 60 L 164 {height} H -28 L -14 150 q 4 -42 40 -54"
  />
  <path
    class="sleeve"
    d="M 78 150 Q 92 {max(height - 24.0, 190.0)} 30 {max(height - 10.0, 240.0)}"
  />
  <circle class="skin" cx={head_center.x} cy={head_center.y} r={head_radius}/>
  <path class="skin" d="M -12 14 q -6 12 -13 20 q -2 8 16 9 Z"/>
  <path
    class="hair"
    d="M 0 -30 q 24 -30 66 -20 q 48 14 46 66 q -2 30 -22 46 q -6 -26 -10 -46 q -22 -4 -26 -34 q -28 2 -54 -12"
  />
  match guest {
    :bun => <circle class="hair" cx="104" cy="-34" r="22"/>
    :beret => <path
      class="hat"
      d="M 6 -34 q -8 -28 50 -28 v -9 h 6 v 9 q 66 10 58 58 q -56 -34 -114 -30"
    />
    :curls => <path class="ringlets" d="M 22 -44 Q 80 -72 106 -16 Q 122 24 100 58"/>
    :cat => {}
  }
  <circle class="skin shaded" cx="66" cy="22" r="10"/>
  <circle class="cheek" cx="24" cy="36" r="11"/>
  if is_startled {
    <ellipse class="gasp" cx="12" cy="56" rx="6" ry="8"/>
  } else {
    <path class="mouth" d="M -2 55 q 12 5 22 -1"/>
  }
}

view Cat(height: F64) {
  <path class="tail" d="M 140 {height - 10.0} q 50 -6 36 -60 q -8 -30 8 -44"/>
  <path class="skin" d="M 14 60 Q -14 120 -6 {height} H 156 Q 168 90 96 50 Z"/>
  <path class="bib" d="M 14 70 Q -10 120 -4 {height} H 34 Q 56 110 44 76 Z"/>
  <path class="skin" d="M 14 -34 l 6 -44 l 36 34 M 62 -44 l 36 -26 l 4 60"/>
  <circle class="skin" cx={head_center.x} cy={head_center.y} r={head_radius}/>
  <path
    class="tabby"
    d="M 52 -42 l -4 20 M 76 -34 l -12 18 M 98 -8 l -20 8 M 104 20 h -22 M 132 96 l -24 12 M 146 128 l -28 6"
  />
  <ellipse class="bib" cx="4" cy="42" rx="26" ry="20"/>
  <path class="pink" d="M -23 26 h 15 l -9 12 Z M 24 -42 l 2 -20 l 16 16"/>
  <path class="whiskers" d="M 10 38 l 52 -4 M 10 44 l 52 6 M 8 50 l 44 16 M -16 38 q 0 16 18 14"/>
}
