import ./vector { toward }

const cup = Shape.polygon([
  at(0.0, 0.0), at(10.0, 0.0), at(10.0, 90.0), at(90.0, 90.0),
  at(90.0, 0.0), at(100.0, 0.0), at(100.0, 100.0), at(0.0, 100.0),
])

const rightward = at(1.0, 0.0)

test "the hollow of a concave shape is outside it" {
  expect cup.contains(at(5.0, 50.0)) and cup.contains(at(50.0, 95.0))
  expect not cup.contains(at(50.0, 50.0)) and not cup.contains(at(-5.0, 90.0))
}

test "a ray finds the nearest side ahead of it" {
  hit = cup.first_hit(Ray { origin: at(50.0, 50.0), heading: rightward })
  expect hit == Hit { distance: 40.0, normal: at(-1.0, 0.0) }
  expect cup.first_hit(Ray { origin: at(101.0, 50.0), heading: rightward }) is none
}

test "a ray meets a disc from outside and from inside" {
  disc = Shape.disc(at(0.0, 0.0), 5.0)
  outside = disc.first_hit(Ray { origin: at(-10.0, 3.0), heading: rightward })
  expect outside == Hit { distance: 6.0, normal: at(-0.8, 0.6) }
  inside = disc.first_hit(Ray { origin: at(0.0, 3.0), heading: rightward })
  expect inside == Hit { distance: 4.0, normal: at(-0.8, -0.6) }
  expect disc.first_hit(Ray { origin: at(-10.0, 6.0), heading: rightward }) is none
}

test "no ray slips out through a corner" {
  ray = Ray { origin: at(50.0, 50.0), heading: toward(each(45.0, 135.0, 225.0, 315.0)) }
  expect box(0.0, 0.0, 100.0, 100.0).first_hit(ray)?.distance.to_fixed(2) == "70.71"
}
