// A point or a direction in the picture, where x runs right and y runs down.
pub data Vector { x: F64 = 0.0, y: F64 = 0.0 }
pub Vector is vector

pub fn at(x: F64, y: F64) -> Vector { Vector { x, y } }

// The unit vector for a bearing, which is in degrees clockwise from straight up.
pub fn toward(bearing: F64) -> Vector { at(0.0, -1.0).turned(bearing) }

pub fn Vector.bearing(self) -> F64 { @x.atan2(-@y).to_degrees() }
pub fn Vector.length(self) -> F64 { @dot(self).sqrt() }
pub fn Vector.distance_to(self, other: Vector) -> F64 { (other - self).length() }
pub fn Vector.unit(self) -> Vector { self / @length() }
pub fn Vector.dot(self, other: Vector) -> F64 { @x * other.x + @y * other.y }

// This is positive when `other` points clockwise of this vector.
pub fn Vector.cross(self, other: Vector) -> F64 { @x * other.y - @y * other.x }

pub fn Vector.quarter_turned(self) -> Vector { at(-@y, @x) }

// Turns clockwise.
pub fn Vector.turned(self, degrees: F64) -> Vector {
  radians = degrees.to_radians()
  self * radians.cos() + @quarter_turned() * radians.sin()
}
