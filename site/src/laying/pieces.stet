// The pieces that a player lays, and where one may go. A piece's own lengths are in half
// centimeters, and its shape is in the units of the picture.
import json { Json }
import ../layouts
import ../optics { Material }
import ../scene { ceiling, centimeter, tabletop }
import ../shape { Shape }
import ../tableware
import ../vector { Vector, at }

// Pieces are sized and moved by steps of this length.
pub const step = centimeter / 2.0

// No piece reaches further across the picture than this, so none touches the guest.
pub const far_edge = 48.0 * centimeter

// Every piece keeps a step away from here.
pub const glint_start = layouts.tap_water().straw.source

// Rounding can put a piece that just touches a limit this far past it.
const rounding = 1e-9

pub table Form | label: Str {
  ball         | "Ball"
  block        | "Block"
  prism        | "Prism"
}

pub type Stuff = clear(Material) | wood

// `size` is a ball's diameter, or else a side. The center is `across` from the left wall and `up`
// from the table, and `turn` is in degrees clockwise.
pub data Piece { form: Form, stuff: Stuff, size: Int, across: Int, up: Int, turn: Int }
pub Piece is Json

pub table Refusal | reason: Str {
  size            | "A piece's size must be from 2 to 12 cm."
  turn            | "Turns go by whole degrees."
  length          | "Lengths go by half centimeters."
  wall            | "A piece can't go past the left wall."
  far_edge        | "A piece can't go past 48 cm across."
  tabletop        | "A piece can't go below the table."
  ceiling         | "A piece can't go above the ceiling."
  glint           | "A piece must stay at least 0.5 cm from where the glint starts."
  count           | "A table holds at most eight pieces."
  eye             | "The eye must be from 9 to 19 cm up."
}

// Reads a length that was typed in centimeters. One that's too large for an Int is still too large
// for the table.
pub fn length_from(centimeters: F64) -> Int fails Refusal {
  halves = centimeters * 2.0
  if halves != halves.round() { fail Refusal.length }
  halves.to_int_clamped(Int.min_value(), Int.max_value())
}

pub fn centimeters(length: Int) -> F64 { F64(length) / 2.0 }

pub fn Stuff.every_kind() -> List<Stuff> { Material.all.map(it => Stuff.clear(it)) + [Stuff.wood] }

pub fn Stuff.word(self) -> Str {
  if self is :clear(material) { material.name } else { "wood" }
}

pub fn Stuff.label(self) -> Str {
  if self is :clear(material) { material.label } else { "Wood" }
}

pub fn Stuff.from_word(word: Str) -> Stuff? {
  if word == "wood" { Stuff.wood } else { Stuff.clear(try Material.from_name(word)) }
}

// The numbers that can be typed for a piece.
pub table Measure | label: Str    | step: F64 {
  size            | "Size (cm)"   | 0.5
  turn            | "Turn (°)"    | 1.0
  across          | "Across (cm)" | 0.5
  up              | "Up (cm)"     | 0.5
}

pub fn Piece.reading(self, measure: Measure) -> F64 {
  match measure {
    :size => centimeters(@size)
    :turn => F64(@turn)
    :across => centimeters(@across)
    :up => centimeters(@up)
  }
}

// What comes of it may not be allowed on the table.
pub fn Piece.with_typed(self, measure: Measure, typed: F64) -> Piece fails Refusal {
  match measure {
    :size => Piece { ..self, size: length_from(typed) }
    :turn => Piece { ..self, turn: turn_from(typed) }
    :across => Piece { ..self, across: length_from(typed) }
    :up => Piece { ..self, up: length_from(typed) }
  }
}

// Any whole number of degrees will do, so -10 is 350.
fn turn_from(degrees: F64) -> Int fails Refusal {
  if degrees != degrees.round() { fail Refusal.turn }
  ((degrees % 360.0).to_int() else fail Refusal.turn).floor_mod(360)
}

pub fn Piece.center(self) -> Vector { at(F64(@across) * step, tabletop - F64(@up) * step) }

// Moves it about that far across the picture, by whole steps.
pub fn Piece.moved_by(self, offset: Vector) -> Piece {
  Piece { ..self, across: @across + steps_in(offset.x), up: @up - steps_in(offset.y) }
}

fn steps_in(distance: F64) -> Int {
  (distance / step).round().to_int() else panic("it's nowhere")
}

pub fn Piece.shape(self) -> Shape {
  (size, turn) = (F64(@size) * step, F64(@turn))
  match @form {
    :ball => :disc(@center(), size / 2.0)
    :block => tableware.regular(@center(), 4, size / 2.0.sqrt(), turn + 45.0)
    :prism => tableware.regular(@center(), 3, size / 3.0.sqrt(), turn)
  }
}

// Why it can't be laid, if it can't.
pub fn Piece.fault(self) -> Refusal? {
  // No part of a piece that's allowed is outside the room or by the guest, and none holds the
  // glint.
  claim if result is none {
    4 <= @size <= 24 and not @shape().contains(glint_start) and match @shape() {
      :disc(center, radius) =>
        is_in_bounds(center - at(radius, radius)) and is_in_bounds(center + at(radius, radius))
      :polygon(corners) => every corner in corners { is_in_bounds(corner) }
    }
  }

  if not (4 <= @size <= 24) { return Refusal.size }
  if not (0 <= @turn < 360) { return Refusal.turn }
  bounds = @shape().bounds()
  if not (bounds.left >= -rounding) { return Refusal.wall }
  if not (bounds.right <= far_edge + rounding) { return Refusal.far_edge }
  if not (bounds.bottom <= tabletop + rounding) { return Refusal.tabletop }
  if not (bounds.top >= ceiling - rounding) { return Refusal.ceiling }
  if not (@shape().distance_to(glint_start) >= step - rounding) { return Refusal.glint }
  none
}

// The limits are written out again here, in the units of the picture.
spec fn is_in_bounds(point: Vector) -> Bool {
  -1e-8 <= point.x <= 960.00000001 and 55.99999999 <= point.y <= 600.00000001
}
