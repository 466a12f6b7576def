// How light behaves in clear materials, and where two of them meet.
import ./vector { Vector }

// The higher a material's refractive index, the optically denser it is.
pub table Material | label: Str | index: F64 {
  air              | "Air"      | 1.0
  ice              | "Ice"      | 1.31
  water            | "Water"    | 1.33
  syrup            | "Syrup"    | 1.49
  glass            | "Glass"    | 1.52
  crystal          | "Crystal"  | 1.7
  diamond          | "Diamond"  | 2.42
}

// This is the slow motion, in units of the picture a second.
const speed_in_air = 170.0

pub fn Material.speed(self) -> F64 {
  claim 50.0 <= result <= speed_in_air

  speed_in_air / @index
}

// Light always travels slower in the optically denser material.
claim every dense: Material {
  every thin: Material {
    if dense.index > thin.index { dense.speed() < thin.speed() }
  }
}

// Within a millisecond it has fallen behind by far more than ride.stet's claims allow for rounding.
pub proof fn denser_falls_behind(dense: Material, thin: Material, seconds: F64) {
  require dense.index > thin.index, 0.001 <= seconds <= 3600.0
  claim seconds * dense.speed() + 0.001 < seconds * thin.speed()
}

// An angle from the normal, held as its sine. 0 is head on, and 1 skims the surface.
pub type Sine = F64 where 0.0 <= it <= 1.0

pub fn degrees_of(sine: Sine) -> F64 { sine.asin().to_degrees() }

pub type Outcome = bends(Sine) | reflects

// Snell's law. It's given the angle and the two materials, so nothing else can have a say.
pub fn decide(from: Material, into: Material, sine: Sine) -> Outcome {
  claim (result is :reflects) == (from.index * sine > into.index)
  claim if result is :bends(out) { (into.index * out - from.index * sine).abs() <= 1e-12 }

  // Light is never shut out of a denser material, and never turned back when it comes head on.
  claim if into.index >= from.index or sine == 0.0 { result is :bends(_) }

  sideways = from.index * sine
  if sideways > into.index { :reflects } else { :bends(share_of(sideways, into.index)) }
}

fn share_of(sideways: F64, index: F64) -> Sine {
  require 1.0 <= index <= 3.0, 0.0 <= sideways <= index
  claim (index * result - sideways).abs() <= 1e-12

  min(sideways / index, 1.0)
}

// If one approach reflects, then so does every shallower one.
pub proof fn shallower_reflects_too(from: Material, into: Material, steep: Sine, shallow: Sine) {
  require steep <= shallow
  claim if decide(from, into, steep) is :reflects { decide(from, into, shallow) is :reflects }
}

// The angle past which light reflects, in degrees. There's none on the way into something denser.
pub fn critical_angle(from: Material, into: Material) -> F64? {
  if from.index <= into.index { return none }
  (into.index / from.index).asin().to_degrees()
}

// Both of these are unit vectors.
pub fn sine_between(heading: Vector, normal: Vector) -> Sine {
  sine = heading.cross(normal).abs()

  // Rounding can take it just over 1.
  if sine <= 1.0 { sine } else { 1.0 }
}

// The heading on which the light leaves a surface. `normal` faces the side that it came from.
pub fn Outcome.deflect(self, heading: Vector, normal: Vector) -> Vector {
  match self {
    :reflects => heading - normal * (2.0 * heading.dot(normal))
    :bends(sine) => {
      along = normal.quarter_turned()
      sideways = if heading.dot(along) < 0.0 { -sine } else { sine }
      along * sideways - normal * (1.0 - sine * sine).sqrt()
    }
  }
}
