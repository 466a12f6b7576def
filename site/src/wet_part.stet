// The part of the straw that's in the drink, put where it seems to be. The dry part is seen
// directly, so this seems to have broken off it.
import ./illusion { Illusion }
import ./ride { Ride }
import ./scene
import ./shape { Ray }
import ./tableware { Straw }
import ./vector { Vector, at, toward }

// It's drawn this far to each side of its middle line, with its glow.
pub const half_width = 10.0

// `place` is where the glint seems to have set off from, between the two ends.
pub data WetPart { foot: Vector, place: Vector, top: Vector }

pub fn of(illusion: Illusion, ride: Ride, straw: Straw) -> WetPart {
  // The walls are the picture's edges, so a straw on one is drawn just in from it.
  place = at(illusion.place.x.clamp(14.0, scene.width - 14.0), illusion.place.y)
  up = toward(illusion.lean(ride, (straw.bend - straw.foot).bearing()))
  WetPart {
    foot: end_of(Ray { origin: place, heading: up * -1.0 }, straw.source.distance_to(straw.foot)),
    place,
    top: end_of(Ray { origin: place, heading: up }, straw.source.distance_to(straw.waterline)),
  }
}

// That's `length` along the ray, or sooner if a corner of the end touches the edge of the room.
fn end_of(ray: Ray, length: F64) -> Vector {
  corner = at(ray.heading.y.abs(), ray.heading.x.abs()) * half_width
  across = room_left(ray.origin.x, ray.heading.x, corner.x, scene.width - corner.x)
  down = room_left(ray.origin.y, ray.heading.y, scene.ceiling + corner.y, scene.tabletop - corner.y)
  ray.point_at(min(length, min(across else length, down else length)))
}

// How far a ray goes before one of its coordinates gets to the limit that it's heading for. That's
// none if it runs along them, to within rounding.
fn room_left(from: F64, heading: F64, low: F64, high: F64) -> F64? {
  if heading.abs() < 1e-9 { return none }
  limit = if heading > 0.0 { high } else { low }
  max((limit - from) / heading, 0.0)
}
