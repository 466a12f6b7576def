// How each table is laid. A few units can close a route, so levels.tests rides every one.
import ./optics { Material }
import ./ride { Ride }
import ./scene { Prop, Scene }
import ./shape { Ray }
import ./tableware {
  Straw, Tumbler, arch, ball, books, carafe, cup, diamond, guest, ice_cube, lamp, menu, prism,
}
import ./vector { Vector, at }

// `first_aim` is the bearing that the player starts from.
pub data Layout { scene: Scene, straw: Straw, eye: Vector, first_aim: F64 }

pub fn Layout.launch(self, aim: F64) -> Ride {
  Ride(@scene, Ray { origin: @straw.source, heading: vector.toward(aim) })
}

pub fn tap_water() -> Layout { lone_tumbler(:water, 290.0) }

// The glint sets off higher up the straw by `lift`.
pub fn lone_tumbler(material: Material, eye_y: F64, lift: F64 = 0.0) -> Layout {
  tumbler = Tumbler { x: 300.0, foot: 90.0, mouth: 120.0, rim: 300.0 }
  drink = tumbler.drink(material, 370.0)
  eye = at(1010.0, eye_y)
  bodies = [drink, tumbler.glass()]
  scene = Scene { bodies, props: guest(eye) }
  Layout { scene, straw: tumbler.straw(330.0, 480.0 - lift, drink), eye, first_aim: 75.0 }
}

pub fn round_carafe() -> Layout {
  tumbler = Tumbler { x: 170.0, foot: 70.0, mouth: 90.0, rim: 360.0 }
  drink = tumbler.drink(:water, 400.0)
  eye = at(1030.0, 400.0)
  bodies = carafe(560.0, 150.0) + [drink, tumbler.glass()]
  scene = Scene { bodies, props: guest(eye) + [cup(860.0)] }
  Layout { scene, straw: tumbler.straw(190.0, 500.0, drink), eye, first_aim: 62.0 }
}

pub fn on_the_rocks() -> Layout {
  tumbler = Tumbler { x: 260.0, foot: 125.0, mouth: 145.0, rim: 350.0 }
  drink = tumbler.drink(:water, 376.0)
  eye = at(1010.0, 275.0)
  bodies = [
    drink,
    ice_cube(at(297.0, 400.0), 90.0, 53.0),
    ice_cube(at(250.0, 512.0), 70.0, 10.0),
    tumbler.glass(),
  ]

  scene = Scene { bodies, props: guest(eye) + [menu(540.0, 356.0)] }
  Layout { scene, straw: tumbler.straw(195.0, 533.0, drink), eye, first_aim: 20.0 }
}

// Its sides are upright, so a glint at 45 degrees is too shallow for every face.
pub fn grenadine() -> Layout {
  tumbler = Tumbler { x: 280.0, foot: 117.0, mouth: 117.0, rim: 372.0 }
  drink = tumbler.drink(:syrup, 403.0)
  eye = at(1010.0, 223.0)
  bodies = [drink, tumbler.glass()]
  scene = Scene { bodies, props: guest(eye) + [books(500.0, 70.0, 428.0)] }
  Layout { scene, straw: tumbler.straw(317.0, 504.0, drink), eye, first_aim: 45.0 }
}

pub fn cats_chandelier() -> Layout {
  tumbler = Tumbler { x: 200.0, foot: 75.0, mouth: 100.0, rim: 340.0 }
  drink = tumbler.drink(:water, 390.0)
  eye = at(1000.0, 426.0)
  pendant = prism(:crystal, at(640.0, 192.0), 3, 87.0, 64.0)
  bodies = [drink, tumbler.glass(), pendant]
  scene = Scene { bodies, props: guest(eye) + [menu(797.0, 346.0)] }
  Layout { scene, straw: tumbler.straw(220.0, 461.0, drink), eye, first_aim: 85.0 }
}

pub fn soda() -> Layout {
  tumbler = Tumbler { x: 290.0, foot: 125.0, mouth: 145.0, rim: 230.0 }
  drink = tumbler.drink(:water, 280.0)
  eye = at(1010.0, 236.0)
  bodies = [
    drink,
    ball(:air, at(290.0, 468.0), 44.0),
    ball(:air, at(292.0, 366.0), 34.0),
    ball(:air, at(356.0, 320.0), 28.0),
    ball(:air, at(376.0, 482.0), 22.0),
    tumbler.glass(),
  ]

  scene = Scene { bodies, props: guest(eye) + [menu(640.0, 379.0)] }
  Layout { scene, straw: tumbler.straw(220.0, 492.0, drink), eye, first_aim: 66.0 }
}

pub fn glass_bridge() -> Layout {
  tumbler = Tumbler { x: 150.0, foot: 70.0, mouth: 85.0, rim: 380.0 }
  drink = tumbler.drink(:water, 420.0)
  eye = at(997.0, 399.0)
  bridge = arch(at(627.0, 793.0), 444.0, 505.0, -42.0, 25.0)
  bodies = [drink, tumbler.glass(), bridge]
  props = guest(eye) + [books(627.0, 60.0, 355.0), lamp(627.0, 274.0)]
  Layout {
    scene: Scene { bodies, props },
    straw: tumbler.straw(170.0, 517.0, drink),
    eye,
    first_aim: 82.0,
  }
}

pub fn proposal() -> Layout {
  tumbler = Tumbler { x: 170.0, foot: 80.0, mouth: 100.0, rim: 340.0 }
  drink = tumbler.drink(:water, 375.0, bottom: 470.0)
  eye = at(1030.0, 280.0)
  bodies = [
    drink,
    tumbler.drink(:syrup, 470.0),
    ice_cube(at(205.0, 385.0), 64.0, 56.0),
    tumbler.glass(),
    diamond(at(480.0, 481.0), 70.0),
    prism(:crystal, at(790.0, 186.0), 3, 75.0, 113.0),
  ]

  band = Prop { solid: :ring, shape: :disc(at(480.0, 513.0), 30.0) }
  props = guest(eye) + [books(480.0, 90.0, 543.0), band, menu(830.0, 370.0)]
  Layout {
    scene: Scene { bodies, props },
    straw: tumbler.straw(170.0, 507.0, drink),
    eye,
    first_aim: 50.0,
  }
}
