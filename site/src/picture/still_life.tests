import test_tabs { BrowserTab, css }
import ../helpers/laid_tables { block_and_prism, bubble, laid, table_of }
import ../helpers/playing { open_my_table, sit_at }
import ../helpers/reading { path_of, stage }

with test_tabs

// Whether the browser finds that element uppermost at this place in the room.
fn is_on_top(tab: BrowserTab, selector: Str, x: F64, y: F64) -> Bool {
  tab.point_at(stage(), x, y)
  tab.count(css(".stage {selector}:hover")) == 1
}

test "a bubble shows in a block that was there first, and is cut out of one that came later" {
  is_bubble_later = each(true, false)
  tab = open_my_table(if is_bubble_later { bubble() } else { table_of(bubble().pieces.reversed()) })
  expect is_on_top(tab, ".material-air", 640.0, 400.0) == is_bubble_later

  // The glass is clear, so whatever it fills has to be cut away and not just covered.
  (earlier, later) = if is_bubble_later { ("glass", "air") } else { ("air", "glass") }
  expect tab.count(css(".laid > [clip-path='url(#stage-4)'] > .material-{earlier}")) == 1
  expect path_of(tab, "#stage-4 path").ends_with(path_of(tab, ".laid > .material-{later}"))
}

test "wood is drawn over a later piece" {
  tab = open_my_table(table_of([
    laid(:ball, "wood", 4.0, 32.0, 10.0), laid(:block, "diamond", 8.0, 32.0, 10.0),
  ]))

  expect is_on_top(tab, ".wood", 640.0, 400.0) and is_on_top(tab, ".material-diamond", 700.0, 400.0)
}

test "My Table's card pictures it" {
  tab = open_my_table(block_and_prism())
  sit_at(tab, "Soda")
  tab.click("Tables")
  card = ".table-card[aria-label='My Table']"
  expect path_of(tab, "{card} .wood") == "M 760.0 320.0 L 760.0 440.0 L 640.0 440.0 L 640.0 320.0 Z"
  expect path_of(tab, "{card} .material-crystal") == "M 660.0 67.6 L 740.0 206.2 L 580.0 206.2 Z"
  expect tab.count(css("{card} .star")) == 0 and tab.count(css(".table-card .star")) == 24
}
