import test_tabs { css, open_tab }
import ./helpers { caption, ride_at, sit_at }

test "a hint always has its aim inside it" (level: Level, progress: Progress) {
  hint = hint_for(level, progress)
  aim = if hint.is_for_special { special_aim(level) } else { winning_aim(level) }
  expect hint.from < aim < hint.to
}

test "the hint is for the eye at first, and then for the special star" with test_tabs {
  tab = open_tab("/")
  sit_at(tab, "The Proposal")
  tab.click("Hint")
  expect caption(tab) == "Try aiming between 70° and 80°." and tab.count(css(".hint-fan")) == 1
  ride_at(tab, 72.0)
  tab.click("Aim again")
  expect tab.count(css(".hint-fan")) == 0
  tab.click("Hint")
  expect caption(tab) == "For the second star, try aiming between 80° and 90°."
}

test "the last three trails stay on the table, until another table is chosen" with test_tabs {
  tab = open_tab("/")
  for aim in [180.0, 170.0, 160.0, 175.0] {
    ride_at(tab, aim)
    tab.click("Aim again")
  }

  expect tab.count(css(".old-trail")) == 3
  sit_at(tab, "Soda")
  expect tab.count(css(".old-trail")) == 0
}

test "after a miss, H or the button shows the hint beside the ending" with test_tabs {
  tab = open_tab("/")
  ride_at(tab, 0.0)
  if each(true, false) { tab.press("h") } else { tab.click("Hint") }
  expect caption(tab) == "Missed. You hit the ceiling. Try aiming between 75° and 85°."
  expect tab.is_visible("1 boundary") and helpers.cells(tab).size == 5
}
