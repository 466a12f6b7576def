// The cafe behind the table. It's kept dim, since nothing here gets in the light's way.
import ../scene { ceiling, height, tabletop, width }

const window = "M 430 520 V 270 a 190 160 0 0 1 380 0 V 520 Z"

const skyline =
  "M 430 520 V 400 h 40 v -36 h 34 v 56 h 26 v -92 l 22 -26 l 22 26 v 70 h 40 v -44 h 52"
    + " v 62 h 24 v -30 l 30 -22 l 30 22 v -40 h 60 V 520 Z"

const lit_windows =
  "M 444 420 h 7 m 30 -38 h 7 m 0 26 h 7 m 46 -62 h 7 m 6 34 h 7 m -20 30 h 7 m 78 -36 h 7"
    + " m 12 26 h 7 m 56 4 h 7 m 44 -38 h 7 m 14 30 h 7"

const jars =
  "M 70 190 v -44 h 8 v -8 h 22 v 8 h 8 v 44 Z M 122 190 v -50 l 9 -14 v -22 h 8 v 22 l 9 14 v 50 Z"
    + " M 164 190 v -30 h 40 v 30 Z M 226 190 l -5 -28 h 36 l -5 28 Z M 239 162 q -26 -14 -24 -42 q 22 10 24 42"
    + " q -4 -34 10 -54 q 8 26 -10 54 q 14 -26 34 -26 q -8 24 -34 26"

// The page draws these once, and every picture on it refers to them.
pub view Paints() {
  <svg class="paints" aria-hidden="true">
    <defs>
      <linearGradient id="wall" x2="0" y2="1">
        <stop offset="0" stop-color="#15242c"/>
        <stop offset="1" stop-color="#21373d"/>
      </linearGradient>
      <linearGradient id="dusk" x2="0" y2="1">
        <stop offset="0" stop-color="#141c38"/>
        <stop offset="0.55" stop-color="#2f2c52"/>
        <stop offset="1" stop-color="#75465a"/>
      </linearGradient>
      <linearGradient id="wood" x2="0" y2="1">
        <stop offset="0" stop-color="#7a4a2b"/>
        <stop offset="1" stop-color="#3a2115"/>
      </linearGradient>
      <radialGradient id="glow">
        <stop offset="0" stop-color="#fff6d8"/>
        <stop offset="0.25" stop-color="#ffd873" stop-opacity="0.55"/>
        <stop offset="1" stop-color="#ffb640" stop-opacity="0"/>
      </radialGradient>
    </defs>
  </svg>
}

pub view Room() {
  <rect width={width} height={height} fill="url(#wall)"/>
  <path class="window" d={window} fill="url(#dusk)"/>
  <path class="moon" d="M 716 178 a 22 22 0 1 0 24 30 a 19 19 0 0 1 -24 -30"/>
  <path
    class="stars"
    d="M 520 210 h 0 m 52 -48 h 0 m 84 76 h 0 m -176 70 h 0 m 290 -14 h 0 m -186 -30 h 0"
  />
  <path class="skyline" d={skyline}/>
  <path class="lit-windows" d={lit_windows}/>
  <path class="window-frame" d="{window} M 620 110 V 520 M 430 280 H 810"/>
  <path class="silhouette" d="{jars} M 50 190 h 240 v 8 h -240 Z"/>
  <rect class="picture-frame" x="930" y="110" width="130" height="92"/>
  <path class="silhouette" d="M 940 192 l 34 -44 l 22 26 l 16 -16 l 38 34 Z"/>
  <rect class="panelling" y="520" width={width} height={tabletop - 520.0}/>
  <rect class="ceiling" width={width} height={ceiling}/>
  for beam in 0..10 {
    <rect class="rafter" x={beam * 124 + 26} width="32" height={ceiling - 8.0}/>
  }
  <rect class="cornice" y={ceiling - 8.0} width={width} height="8"/>
}

pub view Tabletop() {
  <rect y={tabletop} width={width} height={height - tabletop} fill="url(#wood)"/>
  <rect class="table-edge" y={tabletop} width={width} height="5"/>
  <path
    class="grain"
    d="M 0 624 q 200 -8 380 2 t 420 -2 t 400 4 M 0 650 q 260 10 520 -2 t 680 2 M 140 668 q 300 -8 640 2"
  />
}
