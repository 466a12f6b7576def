import json
import test_tabs { css, open_tab, wait }
import ./helpers/laid_tables { block_and_prism, bubble, laid, table_of }
import ./helpers/playing { arrange, open_my_table, ride_at, sit_at }
import ./helpers/reading { all_rows, caption, count, saved_table }

with test_tabs

test "My Table starts as Tap Water, with a count and no stars" {
  tab = open_my_table()
  expect tab.texts(css("h2")) == ["My Table"] and tab.count(css(".goals")) == 0
  expect count(tab) == 5
  ride_at(tab, 80.0)
  expect caption(tab) == "Seen! The straw seems to be in the water, 1.6 cm from where it is."
  expect tab.is_visible("2 boundaries") and tab.texts(css(".total")) == ["0 of 24"]
  expect tab.stored(:local, "stars") is none and not tab.is_visible("Next table")
  tab.press("n")
  expect tab.texts(css("h2")) == ["My Table"]
}

test "with wood in the way, the count is 0 and the hint says so" {
  tab = open_my_table(table_of([laid(:block, "wood", 6.0, 35.0, 11.0)]))
  expect count(tab) == 0
  tab.click("Hint")
  expect caption(tab) == "No aim gets there unsteered." and tab.count(css(".hint-fan")) == 0
  ride_at(tab, 80.0)
  expect caption(tab) == "Missed. You hit the wood." and tab.is_visible("2 boundaries")
}

test "the hint holds an aim that gets there, even if it's asked for before the count is in" {
  set_time_limit(120s)
  tab = open_my_table(block_and_prism())
  if each(false, true) { expect count(tab) == 3 } else { expect tab.is_visible("Counting…") }
  tab.click("Hint")
  expect caption(tab) == "Try aiming between 30° and 40°." and tab.count(css(".hint-fan")) == 1
  ride_at(tab, 35.5)
  expect caption(tab) == "Seen! The straw seems to be on the ceiling, 21.7 cm from where it is."
  expect all_rows(tab)[3..]
    == ["4 Air → Crystal bends 69.4° 33.4°", "5 Crystal → Air bends 26.6° 49.5°"]
}

test "a saved table that's damaged or beyond a limit starts afresh, and costs no stars" {
  set_time_limit(120s)
  good = json.encode(block_and_prism())
  damaged = each(
    Text(good.first_bytes(good.size - 1)),
    good.replace("\"up\":22", "\"up\":5"),
    good.replace("\"eye\":31", "\"eye\":39"),
    good.replace("wood", "steel"),
    "\{}",
  )

  expect damaged != good
  tab = open_tab("/")
  ride_at(tab, 80.0)
  tab.store(:local, "my-table", damaged)
  tab.reload()
  sit_at(tab, "My Table")
  expect count(tab) == 5 and tab.texts(css(".total")) == ["2 of 24"]
}

test "when another tab changes My Table, the ride, the hint and the count that were for it go" {
  tab = open_my_table()
  tab.click("Hint")
  tab.click("Launch")
  wait(500ms)
  tab.store(:local, "my-table", json.encode(bubble()))
  expect tab.is_visible("Launch") and tab.count(css(".hint-fan, .old-trail")) == 0
  expect count(tab) == 1
}

test "clicking about at random while arranging breaks nothing, and leaves a table that can be read" {
  set_time_limit(120s)
  tab = arrange(block_and_prism())
  tab.set_frame_rate(10)
  tab.click("1. Wood block")
  tab.run_random_steps(60)
  left = saved_table(tab)
  expect arrangement.is_within_limits(left.eye, left.pieces)
}
