// What the page's tests share.
import json
import random
import test_tabs { BoundingBox, BrowserTab, becomes_true, css, open_blank_tab, open_tab, role }
import ./laying/arrangement { Arrangement, Drink }
import ./laying/pieces { Form, Piece, Stuff }
import ./layouts { Layout }
import ./ride { Ride }
import ./vector { Vector, at }

pub fn stage() -> Text { role(:img, "The cafe table") }

// The page's window, and whether it has a touch screen.
pub data Screen { width: Int, height: Int, is_touched: Bool }

pub fn phone(width: Int, height: Int) -> Screen { Screen { width, height, is_touched: true } }
pub fn desk(width: Int, height: Int) -> Screen { Screen { width, height, is_touched: false } }

pub fn Screen.open(self, address: Str = "/") -> BrowserTab {
  tab = open_blank_tab()
  if @is_touched { tab.add_touch_screen() }
  tab.resize(@width, @height)
  tab.set_frame_rate(10)
  tab.visit(address)
  tab
}

pub fn Screen.press(self, tab: BrowserTab, target: Str) {
  if @is_touched { tab.tap(target) } else { tab.click(target) }
}

// Whether all of it is in the window, as that's scrolled now.
pub fn Screen.shows(self, tab: BrowserTab, target: Str) -> Bool {
  window = BoundingBox { x: 0.0, y: 0.0, width: F64(@width), height: F64(@height) }
  tab.is_visible(target) and is_inside(tab.bounding_box(target), window)
}

// A page scrolls by whole pixels, so this allows half of one.
pub fn is_inside(inner: BoundingBox, outer: BoundingBox) -> Bool {
  inner.x >= outer.x - 0.5
    and inner.y >= outer.y - 0.5
    and inner.x + inner.width <= outer.x + outer.width + 0.5
    and inner.y + inner.height <= outer.y + outer.height + 0.5
}

pub fn caption(tab: BrowserTab) -> Text { tab.texts(css(".caption")).join("") }

// Reads the place out of a transform that begins "translate(X Y)".
pub fn place_of(tab: BrowserTab, selector: Str) -> Vector {
  transform = tab.attribute(css(selector), "transform") else panic("it has no transform")
  (inside, _) = transform.replace("translate(", "").cut(')')
  numbers = inside.words().list().filter_map(word => word.to_float())
  at(numbers[0], numbers[1])
}

// A coordinate that's a hair under zero is written as -0.0, and is the same place.
pub fn path_of(tab: BrowserTab, selector: Str) -> Text {
  (tab.attribute(css(selector), "d") else panic("it has no path")).replace("-0.0", "0.0")
}

// The corners of a path that's made of straight lines.
pub fn points_of(tab: BrowserTab, selector: Str) -> List<Vector> {
  numbers = path_of(tab, selector).words().list().filter_map(word => word.to_float())
  numbers.chunks(2).list().map(pair => at(pair[0], pair[1]))
}

// Walks along a line, by steps of 2 units at most.
pub fn steps_along(corners: [Vector]) -> List<Vector> {
  var points: List<Vector> = [corners[0]]
  for i in 1..corners.size {
    stretch = corners[i] - corners[i - 1]
    steps = (stretch.length() / 2.0).ceil().to_int_clamped(0, 1000)
    for step in 1..=steps {
      points.push(corners[i - 1] + stretch * (F64(step) / F64(steps)))
    }
  }

  points
}

pub fn cells(tab: BrowserTab) -> List<Text> { tab.texts(css(".boundaries tbody td")) }

// The list draws only the rows that are in view, so this scrolls through it from the top.
pub fn all_rows(tab: BrowserTab) -> List<Text> {
  var listed = List<Text>()
  for distance in [-2000.0, 256.0, 256.0, 256.0] {
    tab.scroll_by(css("#boundary-rows"), 0.0, distance)
    drawn = cells(tab).chunks(5).list().map(row => row.join(" "))
    listed += drawn.filter(row => not listed.has(row))
  }

  listed
}

pub fn finish_ride(tab: BrowserTab) { expect becomes_true(60s, () => not tab.is_visible("Pause")) }

pub fn set_aim(tab: BrowserTab, aim: F64) { tab.type(css("input[aria-label=Aim]"), "{aim}") }

// Rides to the end without steering.
pub fn ride_at(tab: BrowserTab, aim: F64) {
  tab.set_frame_rate(10)
  set_aim(tab, aim)
  tab.click("Launch")
  finish_ride(tab)
}

pub fn take_up(tab: BrowserTab, seconds: F64) {
  tab.type("Moment of the replay", "{seconds}")
  tab.click("Ride from here")
}

pub fn sit_at(tab: BrowserTab, title: Str) {
  tab.click("Tables")
  tab.click(title)
}

// Rides every aim, holding one turn all the way, and keeps the rides that reach the eye.
pub fn rides_seen(layout: Layout, turn: F64) -> List<Ride> {
  var seen = List<Ride>()
  for half_degrees in -360..360 {
    var ride = layout.launch(F64(half_degrees) / 2.0)
    while ride.ending is none { ride.advance(layout.scene, 0.1, turn) }
    if ride.is_seen() { seen.push(ride) }
  }

  seen
}

fn halves(centimeters: F64) -> Int { (centimeters * 2.0).to_int() else panic("it's too long") }

// A piece, by its measurements in centimeters.
pub fn laid(form: Form, stuff: Str, size: F64, across: F64, up: F64, turn: Int = 0) -> Piece {
  Piece {
    form,
    stuff: Stuff.from_word(stuff) else panic("there's no such stuff"),
    size: halves(size),
    across: halves(across),
    up: halves(up),
    turn,
  }
}

// It's somewhere in the room, but may not be allowed there.
pub fn any_piece(edit dice: random.Rng) -> Piece {
  Piece {
    form: Form.all[dice.below(3)],
    stuff: Stuff.every_kind()[dice.below(8)],
    size: 4 + dice.below(21),
    across: dice.below(100),
    up: dice.below(56),
    turn: if dice.below(2) == 0 { dice.below(24) * 15 } else { dice.below(360) },
  }
}

pub fn table_of(laid_pieces: [Piece]) -> Arrangement {
  arrangement.of(:water, 31, laid_pieces) catch refusal { panic("{refusal.reason}") }
}

// These two tables come up again and again.
pub fn block_and_prism(turn: Int = 0) -> Arrangement {
  table_of([
    laid(:block, "wood", 6.0, 35.0, 11.0),
    laid(:prism, "crystal", 8.0, 33.0, 22.0, turn: turn),
  ])
}

pub fn bubble() -> Arrangement {
  table_of([laid(:block, "glass", 8.0, 32.0, 10.0), laid(:ball, "air", 4.0, 32.0, 10.0)])
}

// A level glint goes to and fro here many times before it's seen.
pub fn merry_go_round() -> Arrangement {
  mirrors = [
    laid(:block, "air", 4.0, 8.5, 6.0),
    laid(:prism, "diamond", 6.0, 10.0, 6.0),
    laid(:block, "diamond", 4.0, 28.0, 8.0),
    laid(:prism, "glass", 6.0, 24.0, 6.0, turn: 90),
    laid(:prism, "glass", 4.0, 44.0, 6.5, turn: 53),
  ]

  arrangement.of(:syrup, 18, mirrors) catch refusal { panic("{refusal.reason}") }
}

// These often touch each other, the room or the drink's surface, and have a face or a corner level
// with the glint's start.
fn awkward_piece(edit dice: random.Rng) -> Piece {
  size = 4 + 4 * dice.below(3)
  Piece {
    ..any_piece(edit dice),
    size,
    across: [size / 2, 12, 16, 20, 40, 44, 48, 52, 56, 96 - size / 2][dice.below(10)],
    up: [size / 2, 12 - size / 2, 12, 12 + size / 2, 23 - size / 2][dice.below(5)],
    turn: [0, 0, 0, 30, 45, 90, 180][dice.below(7)],
  }
}

// Half of these are awkward, and begin by opening the tumbler's side to a level glint.
pub fn any_table(edit dice: random.Rng) -> Arrangement {
  is_awkward = dice.below(2) == 0
  var kept = List<Piece>()
  if is_awkward {
    kept.push(laid(:block, "air", 4.0, [8.5, 20.0][dice.below(2)], 6.0))
  }

  wanted = min(1 + dice.below(12), 8)
  while kept.size < wanted {
    piece = if is_awkward { awkward_piece(edit dice) } else { any_piece(edit dice) }
    if piece.fault() is none { kept.push(piece) }
  }

  arrangement.of(Drink.all[dice.below(2)], 18 + dice.below(21), kept) catch refusal {
    panic("{refusal.reason}")
  }
}

// Opens the page at My Table, in a browser that has this one saved.
pub fn open_my_table(arranged: Arrangement? = none, browser: Str = "tab") -> BrowserTab {
  tab = open_tab("/", browser: browser)
  if arranged is some(saved) { tab.store(:local, "my-table", json.encode(saved)) }
  sit_at(tab, "My Table")
  tab
}

// Waits for the count of aims that reach the eye.
pub fn count(tab: BrowserTab) -> Int {
  expect becomes_true(10s, () => not tab.is_visible("Counting…"))
  said = tab.texts(css(".count")).join("")
  said.strip_suffix(" of 720 aims reach the eye without steering.")?.to_int()
    else panic("it says {said}")
}

pub fn arrange(arranged: Arrangement? = none) -> BrowserTab {
  tab = open_my_table(arranged)
  tab.click("Arrange")
  tab
}

pub fn enter(tab: BrowserTab, field: Str, text: Str) {
  tab.type(field, text)
  tab.press("enter")
}

pub fn refusal(tab: BrowserTab) -> Text { tab.texts(css(".refusal")).join("") }

// What a reload would find.
pub fn saved_table(tab: BrowserTab) -> Arrangement {
  text = tab.stored(:local, "my-table") else return arrangement.start()
  json.try_decode<Arrangement>(text) else panic("it can't be read")
}

// Adds a piece by its button, and types its numbers.
pub fn add(tab: BrowserTab, piece: Piece) {
  tab.click("Add {piece.form.name}")
  tab.type("Material", piece.stuff.label())
  for measure in pieces.Measure.all { enter(tab, measure.label, "{piece.reading(measure)}") }
  expect saved_table(tab).pieces.last() == piece
}
