// The things that levels are laid with.
import ./optics { Material }
import ./scene { Body, Prop, Solid, ceiling, tabletop }
import ./shape { Shape }
import ./vector { Vector, at, toward }

// Glassware stands on a film of air, so its base can reflect like any other face.
const foot_level = tabletop - 2.0
const wall_thickness = 10.0
const base_thickness = 24.0

// `x` is its middle. `foot` and `mouth` are how far it reaches to each side of that.
pub data Tumbler { x: F64, foot: F64, mouth: F64, rim: F64 }

const tumbler_floor = foot_level - base_thickness

pub fn Tumbler.glass(self) -> Body {
  left = [
    @edge(-1.0, tumbler_floor, wall_thickness),
    @edge(-1.0, @rim, wall_thickness),
    @edge(-1.0, @rim, 0.0),
    @edge(-1.0, foot_level, 0.0),
  ]

  Body { material: :glass, shape: mirrored(left, @x) }
}

// A layer of drink, between two heights.
pub fn Tumbler.drink(self, material: Material, top: F64, bottom: F64 = tumbler_floor) -> Body {
  corners = [(-1.0, top), (1.0, top), (1.0, bottom), (-1.0, bottom)]
  Body { material, shape: :polygon(corners.map(((side, y)) => @edge(side, y, wall_thickness))) }
}

// A point on the left side (-1) or the right (1), which is `inset` in from the outer face.
fn Tumbler.edge(self, side: F64, y: F64, inset: F64) -> Vector {
  reach = @foot + (@mouth - @foot) * (foot_level - y) / (foot_level - @rim)
  at(@x + side * (reach - inset), y)
}

// It's wet from its foot to its waterline. The glint sets off from `source`, between the two.
pub data Straw { foot: Vector, bend: Vector, source: Vector, waterline: Vector }

// A straw that stands at `x` on the tumbler's floor, comes out of `drink` and leans on the left
// rim.
pub fn Tumbler.straw(self, x: F64, source_y: F64, drink: Body) -> Straw {
  foot = at(x, tumbler_floor - 4.0)
  lean = @edge(-1.0, @rim, wall_thickness + 7.0) - foot
  Straw {
    foot,
    bend: foot + lean * ((@rim - 55.0 - foot.y) / lean.y),
    source: foot + lean * ((source_y - foot.y) / lean.y),
    waterline: foot + lean * ((drink.shape.bounds().top - foot.y) / lean.y),
  }
}

// Light that comes this near the middle of the eye is seen.
pub const eye_radius = 28.0

// A guest faces left. These are measured from the eye.
pub const head_center = at(46.0, 16.0)
pub const head_radius = 62.0

pub fn guest(eye: Vector) -> List<Prop> {
  torso = [
    at(30.0, 70.0), at(80.0, 70.0), at(150.0, 130.0), at(170.0, 400.0), at(-40.0, 400.0),
    at(-12.0, 135.0),
  ]
  [
    Prop { solid: :eye, shape: :disc(eye, eye_radius) },
    Prop { solid: :guest, shape: :disc(eye + head_center, head_radius) },
    Prop { solid: :guest, shape: :polygon(torso.map(corner => eye + corner)) },
  ]
}

// A regular polygon, whose first corner is `radius` from its center on the given bearing.
pub fn regular(center: Vector, sides: Size, radius: F64, bearing: F64) -> Shape {
  corners = List.filled_by(sides, i => toward(bearing + 360.0 * F64(i) / F64(sides)) * radius)
  :polygon(corners.map(corner => center + corner))
}

pub fn prism(material: Material, center: Vector, sides: Size, radius: F64, bearing: F64) -> Body {
  Body { material, shape: regular(center, sides, radius, bearing) }
}

pub fn ice_cube(center: Vector, size: F64, tilt: F64) -> Body {
  prism(:ice, center, 4, size / 2.0.sqrt(), tilt + 45.0)
}

pub fn ball(material: Material, center: Vector, radius: F64) -> Body {
  Body { material, shape: :disc(center, radius) }
}

// A round one, which is full up to its stopper.
pub fn carafe(x: F64, radius: F64) -> List<Body> {
  center = at(x, foot_level - radius)
  [
    ball(:glass, center - at(0.0, radius + 23.0), 24.0),
    ball(:glass, center, radius),
    ball(:water, center, radius - wall_thickness),
  ]
}

// A cut stone that stands on its `point`, and reaches `size` to each side.
pub fn diamond(point: Vector, size: F64) -> Body {
  corners = [at(0.0, 0.0), at(-1.0, -0.9), at(-0.55, -1.35), at(0.55, -1.35), at(1.0, -0.9)]
  Body { material: :diamond, shape: :polygon(corners.map(corner => point + corner * size)) }
}

// A band of glass in 24 facets, between two radii and two bearings from `center`.
pub fn arch(center: Vector, inner: F64, outer: F64, from: F64, to: F64) -> Body {
  spokes = List.filled_by(25, i => toward(from + (to - from) * F64(i) / 24.0))
  top = spokes.map(spoke => center + spoke * outer)
  underside = spokes.reversed().map(spoke => center + spoke * inner)
  Body { material: :glass, shape: :polygon(top + underside) }
}

pub fn lamp(x: F64, bottom: F64) -> Prop {
  neck = bottom - 70.0
  left = [at(x - 3.0, ceiling), at(x - 3.0, neck), at(x - 24.0, neck), at(x - 70.0, bottom)]
  Prop { solid: :lamp, shape: mirrored(left, x) }
}

pub fn menu(x: F64, top: F64) -> Prop { standing(:menu, x, 38.0, 4.0, top) }
pub fn cup(x: F64) -> Prop { standing(:cup, x, 36.0, 52.0, tabletop - 90.0) }
pub fn books(x: F64, reach: F64, top: F64) -> Prop { standing(:books, x, reach, reach, top) }

// It reaches `below` to each side of `x` where it meets the table, and `above` at its top.
fn standing(solid: Solid, x: F64, below: F64, above: F64, top: F64) -> Prop {
  left = [at(x - below, tabletop), at(x - above, top)]
  Prop { solid, shape: mirrored(left, x) }
}

// A shape that's the same on both sides of `x`, from the corners of its left half.
fn mirrored(left: [Vector], x: F64) -> Shape {
  :polygon(left + left.reversed().map(corner => at(2.0 * x - corner.x, corner.y)))
}
