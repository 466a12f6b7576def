// How much rounding the claims about a glint's motion allow for. None of this runs.
import ./scene { clearance }
import ./shape { Ray }
import ./vector { Vector }

// Rounding can only be bounded for numbers of a known size. These allow for a ride of an hour, and
// for a glint that's well outside the room.
pub spec fn is_in_range(from: F64, until: F64) -> Bool { 0.0 <= from <= until <= 3600.0 }

pub spec fn is_in_room(ray: Ray) -> Bool {
  ray.origin.x.abs() <= 2000.0
    and ray.origin.y.abs() <= 2000.0
    and ray.heading.x.abs() <= 2.0
    and ray.heading.y.abs() <= 2.0
}

// Whether `place` is that far along the ray, give or take a little more than the clearance.
pub spec fn is_along(ray: Ray, distance: F64, place: Vector) -> Bool {
  opaque

  (place.x - (ray.origin.x + ray.heading.x * distance)).abs() <= 1e-5
    and (place.y - (ray.origin.y + ray.heading.y * distance)).abs() <= 1e-5
}

// A surface that's within reach is met in time, and rounding doesn't spoil the speed.
pub proof fn arrives_in_time(ray: Ray, from: F64, until: F64, speed: F64, distance: F64) {
  require 50.0 <= speed <= 170.0,
    distance > 0.0,
    not (distance > (until - from) * speed + clearance)

  spec arrival = from + distance / speed
  spec flown = (arrival - from) * speed
  claim if is_in_range(from, until) { from <= arrival <= until + 1e-7 }
  claim if is_in_range(from, until) and is_in_room(ray) {
    is_along(ray, flown, ray.point_at(distance))
      and is_along(ray, flown, ray.point_at(distance + clearance))
      and is_along(ray, flown, ray.point_at(max(distance - clearance, 0.0)))
  }

  if is_in_range(from, until) and is_in_room(ray) {
    prove distance <= 7e5 and (flown - distance).abs() <= 1e-8
    stays_close(ray, distance, flown)
    stays_close(ray, distance + clearance, flown)
    stays_close(ray, max(distance - clearance, 0.0), flown)
  }
}

// With no surface within reach, the glint flies for all of the time that's left.
pub proof fn runs_out_of_time(ray: Ray, from: F64, until: F64, speed: F64) {
  require 50.0 <= speed <= 170.0

  spec reach = (until - from) * speed
  claim if is_in_range(from, until) and is_in_room(ray) {
    is_along(ray, reach, ray.point_at(reach))
  }

  // Only the rounding of the place itself is left to allow for.
  if is_in_range(from, until) and is_in_room(ray) { stays_close(ray, reach, reach) }
}

// Nearly the same distance leads to nearly the same place.
proof fn stays_close(ray: Ray, distance: F64, nearly: F64) {
  require is_in_room(ray), 0.0 <= distance <= 1e6, (distance - nearly).abs() <= 2e-6
  claim is_along(ray, nearly, ray.point_at(distance))
}

// A frame's length is added to the clock and taken off again, which hardly changes it.
pub proof fn reaches_as_far(ray: Ray, from: F64, seconds: F64, speed: F64) {
  require 50.0 <= speed <= 170.0, seconds >= 0.0

  spec reach = (from + seconds - from) * speed
  claim if is_in_range(from, from + seconds) and is_in_room(ray) {
    reach + clearance <= seconds * speed + 1e-5
      and is_along(ray, seconds * speed, ray.point_at(reach))
      and (from < from + seconds or is_along(ray, seconds * speed, ray.origin))
  }

  if is_in_range(from, from + seconds) and is_in_room(ray) {
    stays_close(ray, reach, seconds * speed)
  }
}
