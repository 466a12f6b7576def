// These read back where each thing is drawn. The figures for Tap Water were traced apart from the
// game, by Snell's law and the tumbler's measurements. The others are the rules' own answers, which
// levels.tests and illusion.tests check.
import test_tabs { BrowserTab, css, open_tab, wait }
import ../helpers/playing { ride_at, set_aim, sit_at }
import ../helpers/reading { boxes_in_room, caption, path_of, place_of, points_of }
import ../levels { Level }
import ../optics { Material }
import ../scene { Scene, Solid }
import ../shape { Shape }
import ../vector { Vector, at }

with test_tabs

fn middles(tab: BrowserTab, selector: Str) -> List<Vector> {
  boxes_in_room(tab, selector).map(box => at(box.x + box.width / 2.0, box.y + box.height / 2.0))
}

fn are_at(found: [Vector], places: [Vector]) -> Bool {
  found.size == places.size
    and List.filled_by(found.size, i => found[i].distance_to(places[i])).all(gap => gap < 0.5)
}

test "each boundary is marked where it was met, in the color of what lay beyond" {
  tab = open_tab("/")
  ride_at(tab, 80.0)
  expect place_of(tab, ".splash.material-glass") == at(393.8, 460.9)
  expect place_of(tab, ".splash.material-air") == at(403.9, 459.5)
  course = "M 285.7 480.0 L 393.8 460.9 L 403.9 459.5 L 983.7 299.7"
  expect path_of(tab, ".trail") == course and path_of(tab, ".trail-glow") == course
  tab.click("Aim again")
  expect path_of(tab, ".old-trail") == course and tab.count(css(".splash")) == 0
}

test "the guest looks along a dashed line to where the straw seems to be" {
  tab = open_tab("/")
  ride_at(tab, 80.0)
  expect path_of(tab, ".sight") == "M 983.7 299.7 L 317.9 483.2"
  expect place_of(tab, ".iris") == at(-6.7, 1.9)
  expect path_of(tab, ".leader") == "M 317.9 483.2 L 408.0 504.0"
  expect place_of(tab, ".illusion .label") == at(480.0, 504.0)
}

fn is_straw_whole(tab: BrowserTab) -> Bool {
  path_of(tab, ".stage > .stripes") == "M 330.0 570.0 L 169.9 245.0 L 117.9 225.0"
    and tab.count(css(".faded, .phantom")) == 0
}

test "the straw looks broken at the waterline, just while the glint is in the eye" {
  tab = open_tab("/")
  ride_at(tab, 80.0)
  expect path_of(tab, ".stage > .stripes") == "M 231.5 370.0 L 169.9 245.0 L 117.9 225.0"
  expect path_of(tab, ".faded .stripes") == "M 330.0 570.0 L 231.5 370.0"

  // It's the part of the straw that the glint left from that's put at the end of the line of sight.
  [foot, top] = points_of(tab, ".phantom .stripes") else panic("it isn't straight")
  expect foot.distance_to(top).is_near(222.9, 0.15)
  expect foot.distance_to(at(317.9, 483.2)).is_near(100.3, 0.15)
  expect top.distance_to(at(317.9, 483.2)).is_near(122.6, 0.15)
  tab.click(each("Go to boundary 2", "Aim again"))
  expect is_straw_whole(tab)
}

test "on the screen, the marks are on the trail's corners and the straw is on the ceiling" {
  tab = open_tab("/")
  tab.click("Follow the glint")
  sit_at(tab, "The Cat's Crystal")
  ride_at(tab, 67.0)
  corners = [
    at(282.9, 413.6), at(293.2, 410.0), at(598.0, 205.1), at(688.1, 151.8), at(708.6, 168.1),
  ]
  expect are_at(middles(tab, ".splash > circle:last-child"), corners)
  expect are_at(middles(tab, ".phantom > circle"), [at(583.6, 56.0)])
  expect path_of(tab, ".sight") == "M 977.4 409.4 L 583.6 56.0"

  // It lies flat with its top to the left. 119.4 of it is below the glint's start, and 77.8 above.
  expect path_of(tab, ".phantom .stripes") == "M 703.1 56.0 L 505.8 56.0"
}

test "a straw that seems to be on the table is drawn lying there" {
  tab = open_tab("/")
  sit_at(tab, "The Round Carafe")
  ride_at(tab, 98.0)
  expect caption(tab) == "Seen! The straw seems to be on the table, 15.9 cm from where it is."
  expect path_of(tab, ".sight") == "M 1007.3 416.4 L 461.8 600.0"
  expect place_of(tab, ".phantom circle") == at(461.8, 600.0) and tab.is_visible("Who dropped it?")
  expect path_of(tab, ".phantom .stripes") == "M 538.4 600.0 L 352.5 600.0"
}

test "a straw that seems to be on the wall is drawn just inside the picture" {
  tab = open_tab("/")
  sit_at(tab, "Soda")
  ride_at(tab, 93.0)
  expect caption(tab).starts_with("Seen! The straw seems to be on the wall, ")
  straw = place_of(tab, ".phantom circle")
  expect straw.x == 14.0 and path_of(tab, ".sight").ends_with("L 0.0 {straw.y.to_fixed(1)}")
  expect tab.is_visible("It's on the wall!")
}

test "the dots show the way ahead, and the hint's fan spreads from the straw" {
  tab = open_tab("/")
  set_aim(tab, 80.0)
  expect path_of(tab, ".forecast") == "M 285.7 480.0 L 393.8 460.9 L 403.9 459.5 L 526.8 425.7"
  tab.click("Hint")
  expect caption(tab) == "Try aiming between 75° and 85°."
  expect place_of(tab, ".hint-fan") == at(285.7, 480.0)
  expect path_of(tab, ".hint-fan") == "M 0 0 L 164.2 -44.0 A 170 170 0 0 1 169.4 -14.8 Z"

  // The dots go along with the glint, which half a second later is 63.9 further on.
  tab.set_frame_rate(10)
  tab.click("Launch")
  wait(500ms)
  expect path_of(tab, ".forecast").starts_with("M 348.6 468.9 L 393.8 460.9 ")
}

test "the ceiling and the table are drawn where a glint ends on them" {
  tab = open_tab("/")
  ride_at(tab, 0.0)
  expect caption(tab) == "Missed. You hit the ceiling." and place_of(tab, ".glint").y == 56.0
  expect tab.attribute(css(".ceiling"), "height") == "56"
  tab.click("Aim again")
  ride_at(tab, 180.0)
  expect caption(tab) == "Missed. You hit the table." and place_of(tab, ".glint").y == 600.0
  expect tab.attribute(css(".table-edge"), "y") == "600"
}

test "a round body is drawn at its full size" {
  tab = open_tab("/")
  sit_at(tab, "The Round Carafe")
  water = "M 560.0 448.0 m -140 0 a 140 140 0 0 0 280 0 a 140 140 0 0 0 -280 0 Z"
  expect tab.count(css(".body.material-water[d='{water}']")) == 1
}

// Each kind of thing is drawn if the table has it, and is centered on the outline that light meets.
fn check_drawn(tab: BrowserTab, selector: Str, shapes: [Shape]) {
  expect tab.count(css(".stage {selector}")) == shapes.size
  if shapes.is_empty() { return }
  expect are_at(middles(tab, selector), shapes.map(shape => shape.bounds().center()))
}

test "at every table, what bends or stops the light is drawn where it does that" {
  set_time_limit(120s)
  tab = open_tab("/")
  for level in Level.all {
    table = level.layout().scene
    for material in Material.all {
      bodies = table.bodies.filter(body => body.material == material)
      check_drawn(tab, ".body.material-{material.name}", bodies.map(body => body.shape))
    }

    check_drawn(tab, ".target", outlines_of(table, [:eye]))
    check_drawn(tab, ".china", outlines_of(table, [:menu, :cup]))
    check_drawn(tab, ".lampshade", outlines_of(table, [:lamp]))
    check_drawn(tab, ".ring > circle", outlines_of(table, [:ring]))
    for pile in outlines_of(table, [:books]) {
      covers = middles(tab, ".cover")
      expect are_at([(covers[0] + covers[covers.size - 1]) / 2.0], [pile.bounds().center()])
    }

    tab.press("n")
  }

  // There's no table after the last.
  expect tab.texts(css("h2")) == ["Table 8 The Proposal"]
}

fn outlines_of(table: Scene, solids: [Solid]) -> List<Shape> {
  table.props.filter(prop => solids.has(prop.solid)).map(prop => prop.shape)
}
