// The cafe's tables, each of which is a level.
import ./scene { Body, Prop, Scene }
import ./tableware { Straw, Tumbler }
import ./vector { Vector, at }

pub table Level | title: Str  | brief: Str {
  tap_water     | "Tap Water" | "Aiming straight at the eye won't do. Light turns wherever one material meets another, so allow for the bend."
}

pub data Layout { scene: Scene, straw: Straw, eye: Vector }

pub fn Level.layout(self) -> Layout {
  match self {
    :tap_water => tap_water()
  }
}

fn lay(straw: Straw, eye: Vector, take bodies: List<Body>, props: [Prop] = []) -> Layout {
  Layout { scene: Scene { bodies, props: tableware.guest(eye) + props }, straw, eye }
}

fn tap_water() -> Layout {
  tumbler = Tumbler { x: 300.0, foot: 90.0, mouth: 120.0, rim: 300.0 }
  lay(tumbler.straw(330.0, 480.0), at(1010.0, 290.0), [
    tumbler.drink(:water, 370.0), tumbler.glass(),
  ])
}
