// What stands on a cafe table, seen from the side.
import ./optics { Material }
import ./shape { Hit, Ray, Shape }
import ./vector { Vector, at }

// Lengths are in the picture's units, and this many make a centimeter on the table.
pub const centimeter = 20.0

pub const width = 1200.0
pub const height = 680.0
pub const ceiling = 56.0
pub const tabletop = 600.0

// The glint is set down this far from a surface, so that it's clearly on one side. That's why it
// can't meet the same boundary twice over.
pub const clearance = 1e-6

// Something that light can pass through.
pub data Body { material: Material, shape: Shape }

// Something opaque. It has no far side to bend into, so a ride ends there.
pub table Solid | label: Str {
  eye           | "the eye"
  guest         | "the guest, but not the eye"
  ceiling       | "the ceiling"
  tabletop      | "the table"
  wall          | "the wall"
  menu          | "the menu"
  cup           | "the coffee cup"
  lamp          | "the lampshade"
  books         | "the books"
  ring          | "the ring's band"
  wood          | "the wood"
}

pub data Prop { solid: Solid, shape: Shape }

// Where bodies overlap, the later one fills the space, as an ice cube does in water.
pub data Scene { bodies: List<Body>, props: List<Prop> = [] }

// What a ray comes to next. It has no `solid` if it's the outline of a clear body.
pub data Surface { hit: Hit, solid: Solid? = none }

const room: List<Prop> = [
  Prop { solid: :ceiling, shape: shape.box(-50.0, -50.0, width + 50.0, ceiling) },
  Prop { solid: :tabletop, shape: shape.box(-50.0, tabletop, width + 50.0, height) },
  Prop { solid: :wall, shape: shape.box(0.0, 0.0, width, height) },
]

pub fn Scene.material_at(self, point: Vector) -> Material {
  if @body_at(point) is some(position) { @bodies[position].material } else { :air }
}

fn Scene.body_at(self, point: Vector) -> Size? {
  @bodies.find_last_where(body => body.shape.contains(point))
}

// The ray has to start inside the room.
pub fn Scene.next_surface(self, ray: Ray) -> Surface {
  // Light never gets past anything opaque.
  claim every prop in @props { is_not_past(result, prop.shape, ray) }
  claim every prop in room { is_not_past(result, prop.shape, ray) }

  // Nor is it set down inside anything opaque, on the far side of a clear body's outline.
  claim if result.solid is none {
    every prop in @props + room { is_well_short_of(result, prop.shape, ray) }
  }

  // Nor does it get past a clear body's outline, unless that touches the first opaque thing
  // ahead, or it's inside a later body that hides it.
  claim every i, body in @bodies {
    is_not_past(result, body.shape, ray)
      or is_touching(body.shape, first_prop(@props + room, ray), ray)
      or any later in i + 1..@bodies.size { @bodies[later].shape.contains(ray.origin) }
  }

  // No surface is made up, or given another's name.
  claim if result.solid is none {
    any body in @bodies { identical(body.shape.first_hit(ray), some(result.hit)) }
  } else {
    any prop in @props + room { is_face_of(result, prop, ray) }
  }

  dead_end = first_prop(@props + room, ray)
  var nearest = dead_end

  // The bodies before the one that the ray is in are hidden by it.
  for body in @bodies[(@body_at(ray.origin) else 0)..] {
    hit = body.shape.first_hit(ray) else continue
    if hit.distance < nearest.hit.distance and not touches(hit, dead_end) {
      nearest = Surface { hit }
    }
  }

  nearest
}

// A face that touches something opaque has no far side, even if rounding puts it in front.
fn touches(face: Hit, dead_end: Surface) -> Bool {
  dead_end.hit.distance <= face.distance + clearance
}

spec fn is_not_past(surface: Surface, outline: Shape, ray: Ray) -> Bool {
  if outline.first_hit(ray) is some(hit) { surface.hit.distance <= hit.distance } else { true }
}

spec fn is_well_short_of(surface: Surface, outline: Shape, ray: Ray) -> Bool {
  if outline.first_hit(ray) is some(hit) {
    surface.hit.distance + clearance < hit.distance
  } else {
    true
  }
}

spec fn is_touching(outline: Shape, surface: Surface, ray: Ray) -> Bool {
  outline.first_hit(ray) is some(hit) and surface.hit.distance <= hit.distance + 1e-6
}

spec fn is_face_of(surface: Surface, prop: Prop, ray: Ray) -> Bool {
  surface.solid == prop.solid and identical(prop.shape.first_hit(ray), some(surface.hit))
}

// Where a ray from inside the room would end if the room were empty.
pub fn edge_of_room(ray: Ray) -> Surface {
  claim any prop in room { is_face_of(result, prop, ray) }
  claim every prop in room { is_not_past(result, prop.shape, ray) }

  first_prop(room, ray)
}

fn first_prop(props: [Prop], ray: Ray) -> Surface {
  claim any prop in props { is_face_of(result, prop, ray) }
  claim every prop in props { is_not_past(result, prop.shape, ray) }

  surfaces =
    props.filter_map(prop => Surface { hit: try prop.shape.first_hit(ray), solid: prop.solid })
  surfaces.min_by(surface => surface.hit.distance) else panic("a ray has left the room")
}
