import ./vector { toward }

const iced_water = Scene {
  bodies: [
    Body { material: :water, shape: shape.box(100.0, 300.0, 300.0, 500.0) },
    Body { material: :ice, shape: shape.box(150.0, 280.0, 250.0, 380.0) },
  ],
  props: [Prop { solid: :menu, shape: shape.box(600.0, 400.0, 650.0, 600.0) }],
}

fn ahead(x: F64, y: F64, bearing: F64) -> (F64, Solid?) {
  surface = iced_water.next_surface(Ray { origin: at(x, y), heading: toward(bearing) })
  (surface.hit.distance.round(), surface.solid)
}

test "a later body fills the space that it shares with an earlier one" {
  expect iced_water.material_at(at(200.0, 350.0)) == :ice
  expect iced_water.material_at(at(200.0, 400.0)) == :water
  expect iced_water.material_at(at(200.0, 200.0)) == :air
}

test "the water's surface doesn't go on through the ice that floats in it" {
  expect ahead(200.0, 350.0, 0.0) == (70.0, none)
  expect ahead(120.0, 350.0, 0.0) == (50.0, none)
}

test "a ray that misses every body ends on something solid" {
  expect ahead(400.0, 450.0, 90.0) == (200.0, :menu)
  expect ahead(400.0, 350.0, 90.0) == (800.0, :wall)
  expect ahead(400.0, 350.0, 0.0) == (294.0, :ceiling)
  expect ahead(400.0, 350.0, 180.0) == (250.0, :tabletop)
}

test "every kind of opaque thing stops light that would have gone on to a glass behind it" {
  solid = Solid.all[each(0..Solid.all.size)]
  blocked = Scene {
    bodies: [Body { material: :glass, shape: shape.box(700.0, 300.0, 800.0, 500.0) }],
    props: [Prop { solid, shape: shape.box(600.0, 300.0, 650.0, 500.0) }],
  }

  surface = blocked.next_surface(Ray { origin: at(400.0, 400.0), heading: at(1.0, 0.0) })
  expect surface.hit.distance == 200.0 and surface.solid == solid
}
