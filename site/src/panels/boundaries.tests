// That the replay's list cuts nothing off. test/large_font.mjs tries it with a larger font.
import test_tabs { BrowserTab, css }
import ../helpers { all_rows, desk, is_inside, phone, ride_at }

with test_tabs

fn check_whole(tab: BrowserTab) {
  for part in ["html", "#boundary-rows", ".boundaries th", ".boundaries td"] {
    expect not tab.overflows_horizontally(css(part))
  }

  panel = tab.bounding_box(css(".boundaries"))
  for heading in tab.bounding_boxes(css(".boundaries th")) { expect is_inside(heading, panel) }
}

test "rows between diamond and crystal are given in full" {
  set_time_limit(120s)
  tab = each(desk(1280, 800), phone(320, 568)).open(
    "/#table=water,31_block,diamond,8,60,20,0_block,crystal,8,68,20,0_block,diamond,8,76,20,0_end"
  )
  ride_at(tab, 80.0)
  check_whole(tab)
  rows = all_rows(tab)
  expect rows.size == 6
  expect rows[3..5]
    == ["4 Diamond → Crystal bends 6.3° 9.0°", "5 Crystal → Diamond bends 9.0° 6.3°"]
}
