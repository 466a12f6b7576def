// The cafe's tables, each of which is a level.
import ./ride { Ride }
import ./shape { Ray }
import ./scene { Scene }
import ./tableware { Straw, Tumbler, guest }
import ./vector { Vector, at }

pub table Level | title: Str  | brief: Str {
  tap_water     | "Tap Water" | "Aiming straight at the eye won't do. Light turns wherever one material meets another, so allow for the bend."
}

// `first_aim` is the bearing that the player starts from.
pub data Layout { scene: Scene, straw: Straw, eye: Vector, first_aim: F64 }

pub fn Layout.launch(self, aim: F64) -> Ride {
  Ride(@scene, Ray { origin: @straw.source, heading: vector.toward(aim) })
}

pub fn Level.layout(self) -> Layout {
  match self {
    :tap_water => tap_water()
  }
}

fn tap_water() -> Layout {
  tumbler = Tumbler { x: 300.0, foot: 90.0, mouth: 120.0, rim: 300.0 }
  eye = at(1010.0, 290.0)
  Layout {
    scene: Scene { bodies: [tumbler.drink(:water, 370.0), tumbler.glass()], props: guest(eye) },
    straw: tumbler.straw(330.0, 480.0),
    eye,
    first_aim: 75.0,
  }
}
