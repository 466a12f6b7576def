// How each table is laid. A few units can close a route, so levels.tests rides every one.
import ./ride { Ride }
import ./scene { Scene }
import ./shape { Ray }
import ./tableware { Straw, Tumbler, books, carafe, cup, guest, ice_cube, menu }
import ./vector { Vector, at }

// `first_aim` is the bearing that the player starts from.
pub data Layout { scene: Scene, straw: Straw, eye: Vector, first_aim: F64 }

pub fn Layout.launch(self, aim: F64) -> Ride {
  Ride(@scene, Ray { origin: @straw.source, heading: vector.toward(aim) })
}

pub fn tap_water() -> Layout {
  tumbler = Tumbler { x: 300.0, foot: 90.0, mouth: 120.0, rim: 300.0 }
  eye = at(1010.0, 290.0)
  bodies = [tumbler.drink(:water, 370.0), tumbler.glass()]
  scene = Scene { bodies, props: guest(eye) }
  Layout { scene, straw: tumbler.straw(330.0, 480.0), eye, first_aim: 75.0 }
}

pub fn round_carafe() -> Layout {
  tumbler = Tumbler { x: 170.0, foot: 70.0, mouth: 90.0, rim: 360.0 }
  eye = at(1030.0, 400.0)
  bodies = carafe(560.0, 150.0) + [tumbler.drink(:water, 400.0), tumbler.glass()]
  scene = Scene { bodies, props: guest(eye) + [cup(860.0)] }
  Layout { scene, straw: tumbler.straw(190.0, 500.0), eye, first_aim: 62.0 }
}

pub fn on_the_rocks() -> Layout {
  tumbler = Tumbler { x: 260.0, foot: 125.0, mouth: 145.0, rim: 350.0 }
  eye = at(1010.0, 275.0)
  bodies = [
    tumbler.drink(:water, 376.0),
    ice_cube(at(297.0, 400.0), 90.0, 53.0),
    ice_cube(at(250.0, 512.0), 70.0, 10.0),
    tumbler.glass(),
  ]

  scene = Scene { bodies, props: guest(eye) + [menu(540.0, 356.0)] }
  Layout { scene, straw: tumbler.straw(195.0, 533.0), eye, first_aim: 20.0 }
}

// Its sides are upright, so a glint at 45 degrees is too shallow for every face.
pub fn grenadine() -> Layout {
  tumbler = Tumbler { x: 280.0, foot: 117.0, mouth: 117.0, rim: 372.0 }
  eye = at(1010.0, 223.0)
  bodies = [tumbler.drink(:syrup, 403.0), tumbler.glass()]
  scene = Scene { bodies, props: guest(eye) + [books(500.0, 70.0, 428.0)] }
  Layout { scene, straw: tumbler.straw(317.0, 504.0), eye, first_aim: 45.0 }
}
