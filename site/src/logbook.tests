import ./vector { at, toward }

fn at_angle(degrees: F64) -> Approach {
  Approach { seconds: 0.0, place: Vector {}, heading: toward(degrees), normal: at(0.0, 1.0) }
}

test "getting out into the air starts the count toward being trapped again" {
  var log = Logbook(:glass)
  _ = log.record(at_angle(60.0), :air)
  _ = log.record(at_angle(0.0), :water)
  _ = log.record(at_angle(60.0), :air)
  expect log.reflections_since_air() == 2

  _ = log.record(at_angle(0.0), :air)
  _ = log.record(at_angle(0.0), :ice)
  _ = log.record(at_angle(60.0), :air)
  expect log.reflections_since_air() == 1 and log.reflections() == 3

  // Being turned back from the air isn't entering it.
  expect log.entries_into(:air) == 1
}
