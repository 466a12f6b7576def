// Where the label "Seems to be here" goes.
import ./illusion { Illusion }
import ./scene
import ./vector { Vector, at }

// The label's middle, and the end of the line that leads to it from the straw.
pub data Callout { center: Vector, anchor: Vector }

pub fn of(illusion: Illusion) -> Callout {
  center = at(
    min(illusion.place.x + 170.0, scene.width - 100.0),
    min(illusion.place.y + 56.0, scene.height - 24.0),
  )

  Callout { center, anchor: center }
}
