import test_tabs { BrowserTab, css, open_tab, wait }
import ./helpers { finish_ride, place_of }
import ./optics

with test_tabs

// A ride that goes straight through `material` for 0.3 seconds, from `after` its launch.
data Stretch { material: Text, table: Text, aim: F64, after: Duration, distance: F64 }

// Each distance is 0.3 seconds at 170 units a second, divided by the textbook's index.
const stretches: List<Stretch> = [
  Stretch { material: "air", table: "Tap Water", aim: 80.0, after: 1500ms, distance: 51.0 },
  Stretch { material: "ice", table: "On the Rocks", aim: 32.5, after: 1300ms, distance: 38.93 },
  Stretch { material: "water", table: "Tap Water", aim: 80.0, after: 300ms, distance: 38.35 },
  Stretch { material: "syrup", table: "The Proposal", aim: 85.0, after: 300ms, distance: 34.23 },
  Stretch {
    material: "glass",
    table: "The Glass Bridge",
    aim: 62.0,
    after: 2100ms,
    distance: 33.55,
  },
  Stretch { material: "crystal", table: "The Proposal", aim: 72.0, after: 4700ms, distance: 30.0 },
  Stretch { material: "diamond", table: "The Proposal", aim: 85.0, after: 2600ms, distance: 21.07 },
]

fn distance_in(tab: BrowserTab, time: Duration) -> F64 {
  start = place_of(tab, ".glint")
  wait(time)
  place_of(tab, ".glint").distance_to(start)
}

// Places are drawn to a tenth, so a distance can be out by 0.15.
fn check_speed(tab: BrowserTab, stretch: Stretch) {
  wait(stretch.after)
  expect tab.has_text(css(".loupe h3"), "In {stretch.material},")
  expect distance_in(tab, 300ms).is_near(stretch.distance, 0.15)
}

test "the glint on the page moves at its material's speed, in the ride and in the replay" {
  set_time_limit(120s)
  expect stretches.map(stretch => stretch.material) == optics.Material.all.map(it => Text(it.name))
  stretch = stretches[each(0..stretches.size)]
  tab = open_tab("/")
  tab.set_frame_rate(10)
  helpers.sit_at(tab, stretch.table)
  helpers.set_aim(tab, stretch.aim)
  tab.click("Launch")
  check_speed(tab, stretch)
  finish_ride(tab)
  tab.click(css("button", text: "Replay"))
  check_speed(tab, stretch)
}

test "neither the frame rate nor steering changes the speed" {
  tab = open_tab("/")
  tab.set_frame_rate(each(10, 50))
  tab.click("Launch")
  tab.key_down("down")
  wait(200ms)
  expect distance_in(tab, 300ms).is_near(38.35, 0.15)
}

test "a ride waits while its tab is hidden, and the gap counts as a tenth of a second" {
  tab = open_tab("/")
  tab.set_frame_rate(10)
  tab.click("Launch")
  wait(300ms)
  start = place_of(tab, ".glint")
  tab.hide()
  wait(30s)
  tab.show()
  wait(200ms)

  // That makes 0.3 seconds in water.
  expect place_of(tab, ".glint").distance_to(start).is_near(38.35, 0.15)
}
