// Draws what's on a table. Clear bodies are drawn from the very outlines that bend the light.
import ../layouts { Layout }
import ../scene
import ../shape { Shape }
import ../tableware { Straw }
import ../vector { Vector, at }
import ./guest { Guest }
import ./paths
import ./props { Opaque }
import ./room { Room, Tabletop }

// The guest looks at the straw, unless they're given a `gaze`.
pub view StillLife(layout: Layout, gaze: Vector? = none) {
  <Room/>
  <Guest eye={layout.eye} gaze={gaze else (layout.straw.source - layout.eye).unit()}/>
  <Tabletop/>
  for i, prop in layout.scene.props key i { <Opaque prop={prop}/> }
  <DrinkingStraw straw={layout.straw}/>
  for i, body in layout.scene.bodies key i {
    if body.material == :crystal { <Threads shape={body.shape}/> }
    <path class="body material-{body.material.name}" d={paths.outline(body.shape)}/>
  }
}

// A crystal hangs from the ceiling by whichever corners are near its top.
view Threads(shape: Shape) {
  :polygon(corners) = shape else return

  for i, corner in corners key i {
    if corner.y < shape.bounds().top + 20.0 {
      <path class="thread" d={paths.line([corner, at(corner.x, scene.ceiling)])}/>
    }
  }
}

pub view DrinkingStraw(straw: Straw) {
  live course = paths.line([straw.foot, straw.bend, straw.bend + at(-52.0, -20.0)])

  <path class="straw" d={@course}/>
  <path class="straw stripes" d={@course}/>
}
