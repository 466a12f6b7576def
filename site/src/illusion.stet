// Where the straw seems to be. An eye knows nothing of bends, so it looks straight back along the
// way that the light arrived.
import ./optics { Material }
import ./ride { Ride, Waypoint }
import ./scene { Scene, Solid, centimeter }
import ./shape { Ray }
import ./vector { Vector }

pub type Whereabouts = on(Solid) | within(Material)

// `sight` runs from the eye to `place`, which is where the glint seems to have set off from.
pub data Illusion { sight: Ray, place: Vector, whereabouts: Whereabouts, centimeters_off: F64 }

pub fn of(ride: Ride, room: Scene) -> Illusion? {
  claim (result is not none) == ride.is_seen()

  // The eye looks from where the glint arrived, back along the heading that it arrived on.
  spec back = Ray { origin: ride.ray.origin, heading: ride.ray.heading * -1.0 }
  claim if result is some(seen) { identical(seen.sight, back) }

  // The straw is on that line, at its apparent depth or on the edge of the room if that's nearer.
  claim if result is some(seen) {
    spec room_edge = scene.edge_of_room(back)
    spec straw_depth = apparent_depth(ride.trail())
    identical(seen.place, back.point_at(min(straw_depth, room_edge.hit.distance)))
      and match seen.whereabouts {
        :on(solid) => room_edge.solid == some(solid) and room_edge.hit.distance <= straw_depth
        :within(material) =>
          material == room.material_at(seen.place) and not (room_edge.hit.distance <= straw_depth)
      }
  }

  if not ride.is_seen() { return none }
  sight = Ray { origin: ride.ray.origin, heading: ride.ray.heading * -1.0 }
  depth = apparent_depth(ride.trail())

  // Nobody believes in a straw that's outside the room, so it goes no further than the edge.
  edge = scene.edge_of_room(sight)
  place = sight.point_at(min(depth, edge.hit.distance))
  whereabouts: Whereabouts = match edge.solid {
    some(solid) if edge.hit.distance <= depth => :on(solid)
    else => :within(room.material_at(place))
  }

  centimeters_off = place.distance_to(ride.launch.origin) / centimeter
  Illusion { sight, place, whereabouts, centimeters_off }
}

// Each stretch looks shorter by its material's index, which is why a pool looks shallow.
fn apparent_depth(trail: [Waypoint]) -> F64 {
  var depth = 0.0
  for i in 1..trail.size {
    depth += trail[i - 1].place.distance_to(trail[i].place) / trail[i - 1].material.index
  }

  depth
}

// The bearing that a straw seems to have, from its foot to its top, if it really has `lean`. It's
// turned as much as the light was, or else lies flat on the edge of the room.
pub fn Illusion.lean(self, ride: Ride, lean: F64) -> F64 {
  match @whereabouts {
    :on(:ceiling | :tabletop) => -90.0
    :on(_) => 0.0
    :within(_) => ride.ray.heading.bearing() + flip(ride) * (lean - ride.launch.heading.bearing())
  }
}

// This is -1 if the straw is seen as its mirror image, and otherwise 1.
fn flip(ride: Ride) -> F64 {
  if ride.log.reflections() % 2 == 0 { 1.0 } else { -1.0 }
}
