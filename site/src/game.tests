import test_tabs { BrowserTab, css, open_tab, wait }
import ./helpers/playing { finish_ride, ride_at }
import ./helpers/reading { all_rows, caption, path_of, place_of }
import ./helpers/rides { rows_for, unsteered }
import ./optics
import ./picture/paths
import ./scene { Solid }
import ./vector { Vector, at }

with test_tabs

// A ride that goes straight through `material` for 0.3 seconds, from `after` its launch.
data Stretch { material: Text, table: Text, aim: F64, after: Duration, distance: F64 }

// Each distance is 0.3 seconds at 170 units a second, divided by the textbook's index.
const stretches: List<Stretch> = [
  Stretch { material: "air", table: "Tap Water", aim: 80.0, after: 1500ms, distance: 51.0 },
  Stretch { material: "ice", table: "On the Rocks", aim: 32.5, after: 1300ms, distance: 38.93 },
  Stretch { material: "water", table: "Tap Water", aim: 80.0, after: 300ms, distance: 38.35 },
  Stretch { material: "syrup", table: "The Proposal", aim: 85.0, after: 300ms, distance: 34.23 },
  Stretch {
    material: "glass",
    table: "The Glass Bridge",
    aim: 62.0,
    after: 2100ms,
    distance: 33.55,
  },
  Stretch { material: "crystal", table: "The Proposal", aim: 72.0, after: 4700ms, distance: 30.0 },
  Stretch { material: "diamond", table: "The Proposal", aim: 85.0, after: 2600ms, distance: 21.07 },
]

fn distance_in(tab: BrowserTab, time: Duration) -> F64 {
  start = place_of(tab, ".glint")
  wait(time)
  place_of(tab, ".glint").distance_to(start)
}

// Places are drawn to a tenth, so a distance can be out by 0.15.
fn check_speed(tab: BrowserTab, stretch: Stretch) {
  wait(stretch.after)
  expect tab.has_text(css(".loupe h3"), "In {stretch.material},")
  expect distance_in(tab, 300ms).is_near(stretch.distance, 0.15)
}

test "the glint on the page moves at its material's speed, in the ride and in the replay" {
  set_time_limit(120s)
  expect stretches.map(stretch => stretch.material) == optics.Material.all.map(it => Text(it.name))
  stretch = stretches[each(0..stretches.size)]
  tab = open_tab("/")
  tab.set_frame_rate(10)
  playing.sit_at(tab, stretch.table)
  playing.set_aim(tab, stretch.aim)
  tab.click("Launch")
  check_speed(tab, stretch)
  finish_ride(tab)
  tab.click(css("button", text: "Replay"))
  check_speed(tab, stretch)
}

test "neither the frame rate nor steering changes the speed" {
  tab = open_tab("/")
  tab.set_frame_rate(each(10, 50))
  tab.click("Launch")
  tab.key_down("down")
  wait(200ms)
  expect distance_in(tab, 300ms).is_near(38.35, 0.15)
}

test "a ride waits while its tab is hidden, and the gap counts as a tenth of a second" {
  tab = open_tab("/")
  tab.set_frame_rate(10)
  tab.click("Launch")
  wait(300ms)
  start = place_of(tab, ".glint")
  tab.hide()
  wait(30s)
  tab.show()
  wait(200ms)

  // That makes 0.3 seconds in water.
  expect place_of(tab, ".glint").distance_to(start).is_near(38.35, 0.15)
}

fn first_aim_to(solid: Solid, level: Level) -> F64 {
  aims = List.filled_by(361, half_degrees => F64(half_degrees) / 2.0)
  aims.first_where(bearing => unsteered(level.layout(), bearing).ending == :struck(solid))
    else panic("no aim gets there")
}

test "on the page, each opaque thing ends the ride and is named" {
  set_time_limit(120s)
  tab = open_tab("/")
  for (level, solid, name) in [
    (Level.tap_water, Solid.guest, "the guest, but not the eye"),
    (:tap_water, :wall, "the wall"),
    (:round_carafe, :cup, "the coffee cup"),
    (:on_the_rocks, :menu, "the menu"),
    (:grenadine, :books, "the books"),
    (:glass_bridge, :lamp, "the lampshade"),
    (:proposal, :ring, "the ring's band"),
  ] {
    playing.sit_at(tab, level.title)
    ride_at(tab, first_aim_to(solid, level))
    expect caption(tab) == "Missed. You hit {name}."
  }
}

fn check_shown(tab: BrowserTab, ride: Ride, level: Level) {
  expect all_rows(tab) == rows_for(ride)
  expect path_of(tab, ".trail") == paths.line(ride.trail().map(waypoint => waypoint.place))
  straw = illusion.of(ride, level.layout().scene) else panic("it wasn't seen")
  expect path_of(tab, ".sight") == paths.line([ride.ray.origin, straw.place])
}

test "at every table, the page shows the rows, the trail and the straw that the rules give" {
  set_time_limit(120s)
  level = Level.all[each(0..Level.all.size)]
  bearing = if level == :tap_water { 80.0 } else { hints.special_aim(level) }
  tab = open_tab("/")
  playing.sit_at(tab, level.title)
  ride_at(tab, bearing)
  check_shown(tab, unsteered(level.layout(), bearing), level)
}

test "the page shows the steered way into the eye, even if the unsteered one would have got there" {
  tab = open_tab("/")
  tab.set_frame_rate(10)
  playing.set_aim(tab, 80.0)
  tab.click("Launch")
  wait(3s)
  tab.key_down("up")
  finish_ride(tab)

  laid = Level.tap_water.layout()
  var ride = laid.launch(80.0)
  for _ in 0..30 { ride.advance(laid.scene, 0.1, 0.0) }
  while ride.ending is none { ride.advance(laid.scene, 0.1, -1.0) }
  check_shown(tab, ride, :tap_water)
}

fn end_of_dots(tab: BrowserTab) -> Vector {
  [.., x, y] = path_of(tab, ".forecast").words().list().filter_map(word => word.to_float())
    else panic("there are no dots")
  at(x, y)
}

test "the dots stop where the glint is about to be trapped" {
  set_time_limit(120s)
  tab = open_tab("/")
  tab.set_frame_rate(10)
  playing.sit_at(tab, "The Round Carafe")
  playing.set_aim(tab, 43.0)
  tab.click("Launch")
  wait(2s)
  foretold = end_of_dots(tab)
  finish_ride(tab)
  expect caption(tab).starts_with("Trapped!") and foretold == place_of(tab, ".glint")
}

test "at every frame, the dots end where the glint is 1.7 seconds later, however the ride ends" {
  set_time_limit(120s)
  (title, bearing, ending) = each(
    ("Tap Water", 80.0, "Seen!"),
    ("Tap Water", 180.0, "Missed."),
    ("The Round Carafe", 43.0, "Trapped!"),
    ("The Proposal", -27.0, "Trapped!"),
  )

  tab = open_tab("/")
  tab.set_frame_rate(10)
  playing.sit_at(tab, title)
  playing.set_aim(tab, bearing)
  tab.click("Launch")
  var foretold = List<Vector>(), reached = List<Vector>()
  while tab.is_visible("Pause") {
    foretold.push(end_of_dots(tab))
    wait(100ms)
    reached.push(place_of(tab, ".glint"))
  }

  expect caption(tab).starts_with(ending)
  for frame, place in foretold {
    expect place.distance_to(reached[min(frame + 16, reached.size - 1)]) < 0.15
  }
}
