import ./vector { at, toward }

fn sine_of(degrees: F64) -> Sine { degrees.to_radians().sin() }

// The bearing on which light leaves a level surface that it meets from below.
fn bearing_after(from: Material, into: Material, bearing: F64) -> F64 {
  (heading, normal) = (toward(bearing), at(0.0, 1.0))
  decide(from, into, sine_between(heading, normal)).deflect(heading, normal).bearing()
}

test "light bends by the angles in a textbook" {
  expect bearing_after(:water, :air, 30.0).is_near(41.68, 0.01)
  expect bearing_after(:water, :air, -30.0).is_near(-41.68, 0.01)
  expect bearing_after(:air, :glass, 45.0).is_near(27.72, 0.01)
  expect bearing_after(:air, :diamond, 0.0).is_near(0.0, 1e-9)
}

test "past the critical angle, light reflects as in a mirror" {
  expect critical_angle(:water, :air)?.to_fixed(2) == "48.75"
  expect decide(:water, :air, sine_of(48.7)) is :bends(_)
  expect decide(:water, :air, sine_of(48.8)) is :reflects
  expect bearing_after(:water, :air, 60.0).is_near(120.0, 1e-9)
  expect critical_angle(:air, :water) is none
}

type Degrees = Int where -89 <= it <= 89

test "light that's sent back retraces its path, however the surface is tilted" (
  from: Material,
  into: Material,
  angle: Degrees,
  tilt: u8,
) {
  normal = toward(F64(tilt))
  heading = (normal * -1.0).turned(F64(angle))
  outcome = decide(from, into, sine_between(heading, normal))
  onward = outcome.deflect(heading, normal)
  expect onward.length().is_near(1.0, 1e-9)

  back = onward * -1.0
  returned = match outcome {
    :reflects => decide(from, into, sine_between(back, normal)).deflect(back, normal)
    :bends(_) => decide(into, from, sine_between(back, normal)).deflect(back, normal * -1.0)
  }

  expect (returned + heading).length() < 1e-6
}
