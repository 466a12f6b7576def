import ./vector { at }

const trail = [
  Waypoint { seconds: 0.0, place: at(0.0, 0.0), material: :water },
  Waypoint { seconds: 2.0, place: at(100.0, 0.0), material: :glass },
  Waypoint { seconds: 6.0, place: at(100.0, 80.0), material: :glass },
]

test "a trail is cut where the glint was at that moment" {
  expect trail_until(trail, 0.0).last() == trail[0]
  expect trail_until(trail, 0.5).last()
    == Waypoint { seconds: 0.5, place: at(25.0, 0.0), material: :water }
  expect trail_until(trail, 3.0).map(waypoint => waypoint.place)
    == [at(0.0, 0.0), at(100.0, 0.0), at(100.0, 20.0)]
  expect trail_until(trail, each(6.0, 99.0)) == trail
}
