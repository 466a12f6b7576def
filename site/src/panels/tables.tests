import test_tabs { css, open_tab, wait }
import ../helpers/playing { arrange, enter }
import ../helpers/reading { count, path_of }

with test_tabs

test "choosing a table in the middle of a ride abandons the ride" {
  tab = open_tab("/")
  tab.click("Launch")
  wait(1s)
  tab.click("Tables")
  tab.click("Neat Grenadine")
  expect tab.texts(css("h2")) == ["Table 4 Neat Grenadine"]
  expect tab.is_visible("0 boundaries") and tab.is_focused("Launch")
}

test "at a shared table no card is the current one, and My Table's is drawn apart from the stage" {
  set_time_limit(120s)
  tab = arrange()
  tab.click("Add block")
  enter(tab, "Size (cm)", "8")
  tab.click("Add ball")
  tab.type("Material", "Air")
  enter(tab, "Across (cm)", "28")
  tab.visit("/#table=water,31_ball,air,8,56,24,0_block,glass,16,56,24,0_end")
  expect count(tab) == 6
  tab.click("Tables")
  expect tab.count(css(".table-card[aria-current]")) == 0

  // The stage's pieces are in the other order, so its cut would take the whole block away.
  card = ".table-card[aria-label='My Table'] .laid"
  expect tab.count(css("{card} > [clip-path='url(#card-4)'] > .material-glass")) == 1
  expect tab.count(css("#card-4")) == 1
  expect path_of(tab, "#card-4 path").ends_with(path_of(tab, "{card} > .material-air"))
  tab.click("My Table")
  expect count(tab) == 8
  tab.click("Tables")
  expect tab.attribute(css(".table-card[aria-current]"), "aria-label") == "My Table"
}
