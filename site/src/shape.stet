// Outlines in the plane, and where a ray meets them.
import ./vector { Vector, at }

// A polygon may be concave, as a tumbler is, but its sides mustn't cross.
pub type Shape = polygon(List<Vector>) | disc(center: Vector, radius: F64)

// `heading` is a unit vector.
pub data Ray { origin: Vector, heading: Vector }

// A hit is ahead of its ray. `normal` is a unit vector that faces the side the ray came from.
pub data Hit { distance: F64, normal: Vector } where distance > 0.0

// Each side is a hair longer than it's drawn, so that no ray slips between two at their corner.
const overlap = 1e-9

pub fn Ray.point_at(self, distance: F64) -> Vector { @origin + @heading * distance }

pub fn box(left: F64, top: F64, right: F64, bottom: F64) -> Shape {
  :polygon([at(left, top), at(right, top), at(right, bottom), at(left, bottom)])
}

pub fn Shape.contains(self, point: Vector) -> Bool {
  match self {
    :disc(center, radius) => center.distance_to(point) < radius
    :polygon(corners) => sides_of(corners).count(((a, b)) => is_right_of(a, b, point)) % 2 == 1
  }
}

// This is 0 for a point inside it.
pub fn Shape.distance_to(self, point: Vector) -> F64 {
  if @contains(point) { return 0.0 }
  match self {
    :disc(center, radius) => center.distance_to(point) - radius
    :polygon(corners) =>
      sides_of(corners).map(((a, b)) => distance_to_side(a, b, point)).sorted()[0]
  }
}

fn distance_to_side(a: Vector, b: Vector, point: Vector) -> F64 {
  side = b - a
  share = ((point - a).dot(side) / side.dot(side)).clamp(0.0, 1.0)
  point.distance_to(a + side * share)
}

// The nearest place ahead where the ray crosses the outline, going in or coming out.
pub fn Shape.first_hit(self, ray: Ray) -> Hit? {
  // No side of a polygon is overlooked, and that includes the one that closes it.
  claim if self is :polygon(corners) {
    every i, corner in corners {
      if hit_side(corner, corners[(i + 1) % corners.size], ray) is some(crossing) {
        result is some(hit) and hit.distance <= crossing.distance
      }
    }
  }

  match self {
    :disc(center, radius) => hit_circle(center, radius, ray)
    :polygon(corners) => {
      sides_of(corners).filter_map(((a, b)) => hit_side(a, b, ray)).min_by(hit => hit.distance)
    }
  }
}

fn sides_of(corners: [Vector]) -> List<(Vector, Vector)> {
  List.filled_by(corners.size, i => (corners[i], corners[(i + 1) % corners.size]))
}

// Whether the side from a to b passes directly to the right of the point.
fn is_right_of(a: Vector, b: Vector, point: Vector) -> Bool {
  if (a.y > point.y) == (b.y > point.y) { return false }
  point.x < a.x + (point.y - a.y) / (b.y - a.y) * (b.x - a.x)
}

fn hit_side(a: Vector, b: Vector, ray: Ray) -> Hit? {
  side = b - a
  slant = ray.heading.cross(side)
  if slant == 0.0 { return none }
  distance = (a - ray.origin).cross(side) / slant
  share = (a - ray.origin).cross(ray.heading) / slant
  if not (distance > 0.0 and -overlap <= share <= 1.0 + overlap) { return none }
  Hit { distance, normal: facing(side.quarter_turned(), ray) }
}

fn hit_circle(center: Vector, radius: F64, ray: Ray) -> Hit? {
  closest = (center - ray.origin).dot(ray.heading)
  offset = (center - ray.origin).cross(ray.heading)
  if offset.abs() >= radius { return none }
  half_chord = (radius * radius - offset * offset).sqrt()
  distance = try [closest - half_chord, closest + half_chord].first_where(d => d > 0.0)
  Hit { distance, normal: facing(ray.point_at(distance) - center, ray) }
}

fn facing(normal: Vector, ray: Ray) -> Vector {
  normal.unit() * if normal.dot(ray.heading) > 0.0 { -1.0 } else { 1.0 }
}

pub data Bounds { left: F64, top: F64, right: F64, bottom: F64 }

pub fn Bounds.width(self) -> F64 { @right - @left }
pub fn Bounds.height(self) -> F64 { @bottom - @top }
pub fn Bounds.center(self) -> Vector { at(@left + @right, @top + @bottom) / 2.0 }

pub fn Shape.bounds(self) -> Bounds {
  corners: List<Vector> = match self {
    :disc(center, radius) => [center - at(radius, radius), center + at(radius, radius)]
    :polygon(corners) => corners
  }

  (xs, ys) = (corners.map(corner => corner.x).sorted(), corners.map(corner => corner.y).sorted())
  Bounds { left: xs[0], top: ys[0], right: xs[xs.size - 1], bottom: ys[ys.size - 1] }
}
