import test_tabs { css }
import ../helpers/playing { arrange, enter }
import ../helpers/reading { path_of }

with test_tabs

test "the table's edge is marked in centimeters, and a dashed line stands at 48" {
  tab = arrange()
  expect tab.texts(css(".tick")) == ["5", "10", "15", "20", "25", "30", "35", "40", "45"]
  expect path_of(tab, ".far-edge") == "M 960 56 V 600"
  tab.click("Add ball")
  enter(tab, "Across (cm)", "30")
  expect tab.attribute(css(".tick", text: "30"), "transform") == "translate(600 600)"
  expect path_of(tab, ".picked").starts_with("M 600.0 360.0 m -40 0 ")
}
