// That the replay's list cuts nothing off. test/large_font.mjs tries it with a larger font.
import random
import test_tabs { BrowserTab, css }
import ../helpers/laid_tables { any_table }
import ../helpers/playing { ride_at }
import ../helpers/reading { all_rows }
import ../helpers/rides { rows_for }
import ../helpers/screens { desk, is_inside, phone }
import ../laying/arrangement { Arrangement }
import ../laying/link
import ../ride { Ride }

with test_tabs

fn check_whole(tab: BrowserTab) {
  for part in ["html", "#boundary-rows", ".boundaries th", ".boundaries td"] {
    expect not tab.overflows_horizontally(css(part))
  }

  panel = tab.bounding_box(css(".boundaries"))
  for heading in tab.bounding_boxes(css(".boundaries th")) { expect is_inside(heading, panel) }
}

test "rows between diamond and crystal are given in full" {
  set_time_limit(120s)
  tab = each(desk(1280, 800), phone(320, 568)).open(
    "/#table=water,31_block,diamond,8,60,20,0_block,crystal,8,68,20,0_block,diamond,8,76,20,0_end"
  )
  ride_at(tab, 80.0)
  check_whole(tab)
  rows = all_rows(tab)
  expect rows.size == 6
  expect rows[3..5]
    == ["4 Diamond → Crystal bends 6.3° 9.0°", "5 Crystal → Diamond bends 9.0° 6.3°"]
}

// Of the rides that are soon over, this is the one that meets most boundaries.
fn busiest_ride(arranged: Arrangement) -> (F64, Ride)? {
  layout = arranged.layout()
  var rides = List<(F64, Ride)>()
  for degrees in -175..=180 by 5 {
    var flown = layout.launch(F64(degrees))
    for _ in 0..100 { flown.advance(layout.scene, 0.1, 0.0) }
    is_soon_over = flown.ending is not none and flown.log.meetings.size <= 30
    if is_soon_over { rides.push((F64(degrees), flown)) }
  }

  rides.max_by(((_, flown)) => flown.log.meetings.size)
}

test "at any laid table and any width, every row is given in full" {
  set_time_limit(120s)
  seed = each(0..6)
  var dice = random.new(u64(seed))
  arranged = any_table(edit dice)
  (aim, flown) = busiest_ride(arranged) else panic("none is soon over")
  screen = if seed % 2 == 0 { phone(320, 568) } else { desk(320, 568) }
  tab = screen.open("/#{link.write(arranged)}")
  ride_at(tab, aim)
  for width in [320, 320 + dice.below(100), 320 + dice.below(1600)] {
    tab.resize(width, 568)
    check_whole(tab)
    expect all_rows(tab) == rows_for(flown)
    check_whole(tab)
  }
}
