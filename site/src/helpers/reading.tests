// Reads back what the page shows, and what it has saved.
import json
import test_tabs { BoundingBox, BrowserTab, becomes_true, css, role }
import ../laying/arrangement { Arrangement }
import ../vector { Vector, at }

pub fn stage() -> Text { role(:img, "The cafe table") }

// This is empty if nothing matches.
pub fn text_of(tab: BrowserTab, selector: Str) -> Text { tab.texts(css(selector)).join("") }

pub fn caption(tab: BrowserTab) -> Text { text_of(tab, ".caption") }
pub fn refusal(tab: BrowserTab) -> Text { text_of(tab, ".refusal") }
pub fn aim_shown(tab: BrowserTab) -> Text { text_of(tab, ".aim") }
pub fn steered(tab: BrowserTab) -> Text { text_of(tab, ".steered") }
pub fn star_total(tab: BrowserTab) -> Text { text_of(tab, ".total") }
pub fn trap_count(tab: BrowserTab) -> Text { text_of(tab, ".trap-warning strong") }

// Reads the place out of a transform that begins "translate(X Y)".
pub fn place_of(tab: BrowserTab, selector: Str) -> Vector {
  transform = tab.attribute(css(selector), "transform") else panic("it has no transform")
  (inside, _) = transform.replace("translate(", "").cut(')')
  numbers = inside.words().list().filter_map(word => word.to_float())
  at(numbers[0], numbers[1])
}

// A coordinate that's a hair under zero is written as -0.0, and is the same place.
pub fn path_of(tab: BrowserTab, selector: Str) -> Text {
  (tab.attribute(css(selector), "d") else panic("it has no path")).replace("-0.0", "0.0")
}

// The corners of a path that's made of straight lines.
pub fn points_of(tab: BrowserTab, selector: Str) -> List<Vector> {
  numbers = path_of(tab, selector).words().list().filter_map(word => word.to_float())
  numbers.chunks(2).list().map(pair => at(pair[0], pair[1]))
}

// Where the browser has laid out each match, in the units of the whole room.
pub fn boxes_in_room(tab: BrowserTab, selector: Str) -> List<BoundingBox> {
  room = tab.bounding_box(css(".stage"))
  scale = 1200.0 / room.width
  tab.bounding_boxes(css(".stage {selector}")).map(box => BoundingBox {
    x: (box.x - room.x) * scale,
    y: (box.y - room.y) * scale,
    width: box.width * scale,
    height: box.height * scale,
  })
}

pub fn cells(tab: BrowserTab) -> List<Text> { tab.texts(css(".boundaries tbody td")) }

pub fn current_row(tab: BrowserTab) -> List<Text> { tab.texts(css(".boundaries [aria-current]")) }

// The list draws only the rows that are in view, so this scrolls through it from the top.
pub fn all_rows(tab: BrowserTab) -> List<Text> {
  var listed = List<Text>()
  for distance in [-2000.0, 256.0, 256.0, 256.0] {
    tab.scroll_by(css("#boundary-rows"), 0.0, distance)
    drawn = cells(tab).chunks(5).list().map(row => row.join(" "))
    listed += drawn.filter(row => not listed.has(row))
  }

  listed
}

// Waits for the count of aims that reach the eye.
pub fn count(tab: BrowserTab) -> Int {
  expect becomes_true(10s, () => not tab.is_visible("Counting…"))
  said = text_of(tab, ".count")
  said.strip_suffix(" of 720 aims reach the eye without steering.")?.to_int()
    else panic("it says {said}")
}

// What a reload would find.
pub fn saved_table(tab: BrowserTab) -> Arrangement {
  text = tab.stored(:local, "my-table") else return arrangement.start()
  json.try_decode<Arrangement>(text) else panic("it can't be read")
}
