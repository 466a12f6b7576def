// What's drawn over a table while it's arranged: how far across a piece may go, and which is
// picked.
import ../laying/pieces { Piece, far_edge }
import ../scene { ceiling, centimeter, tabletop }
import ./paths

pub view Guides(picked: Piece?) {
  <path class="far-edge" d="M {far_edge} {ceiling} V {tabletop}"/>
  for across in 5..=45 by 5 { <Tick across={across}/> }
  if picked is some(piece) {
    <path
      class="picked"
      class.refused={piece.fault() is not none}
      d={paths.outline(piece.shape())}
    />
  }
}

// A mark on the table's edge, that many centimeters from the left wall.
view Tick(across: Int) {
  <g class="tick" transform="translate({F64(across) * centimeter} {tabletop})">
    <path d="M 0 0 V 14"/>
    <text y="36">"{across}"</text>
  </g>
}
