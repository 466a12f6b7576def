// Snell's law, stated of headings and not of sines, and its proof. None of this runs.
import ./optics { Material, Outcome, Sine, decide, sine_between }
import ./vector { Vector }

// Rounding leaves a unit vector a little long or short.
pub spec fn is_unit(v: Vector) -> Bool {
  v.x.abs() <= 1.001 and v.y.abs() <= 1.001 and (v.x * v.x + v.y * v.y - 1.0).abs() <= 1e-12
}

// The parts of a heading that run along a surface, and away from it on the normal's side.
spec fn sideways(heading: Vector, normal: Vector) -> F64 {
  heading.x * -normal.y + heading.y * normal.x
}

spec fn outward(heading: Vector, normal: Vector) -> F64 {
  normal.x * heading.x + normal.y * heading.y
}

// The sideways part of a heading is the sine of its angle only if it has this length.
spec fn is_full_length(v: Vector) -> Bool { (v.x * v.x + v.y * v.y - 1.0).abs() <= 1e-9 }

// Light keeps going the same way along the surface, by a sine that changes as the indexes do.
pub spec fn is_refracted(
  from: Material,
  into: Material,
  heading: Vector,
  normal: Vector,
  onward: Vector,
) -> Bool {
  (into.index * sideways(onward, normal) - from.index * sideways(heading, normal)).abs() <= 1e-9
    and outward(onward, normal) <= 1e-9
    and is_full_length(onward)
}

pub spec fn is_mirrored(heading: Vector, normal: Vector, onward: Vector) -> Bool {
  (sideways(onward, normal) - sideways(heading, normal)).abs() <= 1e-9
    and (outward(onward, normal) + outward(heading, normal)).abs() <= 1e-9
}

// This covers the whole step: measuring the angle, deciding, and working out the new heading.
pub proof fn holds(from: Material, into: Material, heading: Vector, normal: Vector) {
  require is_unit(heading), is_unit(normal)

  spec outcome = decide(from, into, sine_between(heading, normal))
  spec onward = outcome.deflect(heading, normal)
  claim match outcome {
    :reflects => is_mirrored(heading, normal, onward)
    :bends(_) => is_refracted(from, into, heading, normal, onward)
  }

  measures(heading, normal)
  match outcome {
    :reflects => mirrors(heading, normal)
    :bends(sine) => {
      bends(heading, normal, sine)
      scales(
        from.index,
        into.index,
        sideways(heading, normal),
        sine_between(heading, normal),
        sine,
        sideways(onward, normal),
      )
    }
  }
}

proof fn measures(heading: Vector, normal: Vector) {
  require is_unit(heading), is_unit(normal)
  claim (sine_between(heading, normal) - sideways(heading, normal).abs()).abs() <= 1e-10
}

proof fn mirrors(heading: Vector, normal: Vector) {
  require is_unit(heading), is_unit(normal)
  claim is_mirrored(heading, normal, Outcome.reflects.deflect(heading, normal))
}

proof fn bends(heading: Vector, normal: Vector, sine: Sine) {
  require is_unit(heading), is_unit(normal)

  spec onward = Outcome.bends(sine).deflect(heading, normal)
  claim goes_the_same_way(sideways(heading, normal), sine, sideways(onward, normal))
  claim outward(onward, normal) <= 1e-9
  claim is_full_length(onward)

  spec signed = if sideways(heading, normal) < 0.0 { -sine } else { sine }
  spec cosine = (1.0 - sine * sine).sqrt()
  prove 0.0 <= cosine <= 1.001
  prove sideways(heading, normal).abs() <= 3.0
  prove (signed * signed + cosine * cosine - 1.0).abs() <= 1e-12
  composes(normal, signed, cosine)
  keeps_length(normal, signed, cosine)
}

// Whether `after` is that sine, with the sign of `before`.
spec fn goes_the_same_way(before: F64, sine: F64, after: F64) -> Bool {
  before.abs() <= 3.0
    and after.abs() <= 3.0
    and ((before >= 0.0 and (after - sine).abs() <= 1e-11)
      or (before <= 0.0 and (after + sine).abs() <= 1e-11))
}

// A heading that's built from two parts has those parts.
proof fn composes(normal: Vector, along: F64, through: F64) {
  require is_unit(normal), along.abs() <= 1.0, 0.0 <= through <= 1.001

  spec onward = normal.quarter_turned() * along - normal * through
  claim sideways(onward, normal).abs() <= 3.0
  claim (sideways(onward, normal) - along).abs() <= 1e-11
  claim outward(onward, normal) <= 1e-9
}

proof fn keeps_length(normal: Vector, along: F64, through: F64) {
  require is_unit(normal), along.abs() <= 1.0, 0.0 <= through <= 1.001
  require (along * along + through * through - 1.0).abs() <= 1e-12
  claim is_full_length(normal.quarter_turned() * along - normal * through)
}

// The errors stay small when each side is multiplied by its index.
proof fn scales(from: F64, into: F64, before: F64, sine: Sine, out: Sine, after: F64) {
  require 1.0 <= from <= 3.0, 1.0 <= into <= 3.0, goes_the_same_way(before, out, after)
  require (sine - before.abs()).abs() <= 1e-10, (into * out - from * sine).abs() <= 1e-12
  claim (into * after - from * before).abs() <= 1e-9

  // The light runs one way along the surface or the other.
  if before >= 0.0 and (after - out).abs() <= 1e-11 {
    prove (into * after - into * out).abs() <= 1e-10
  } else {
    prove (into * after + into * out).abs() <= 1e-10
  }
}
