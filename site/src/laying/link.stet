// A laid table as the part of a link after its "#": "table=water,31_ball,ice,8,56,24,0_end". That's
// the drink and the eye, and then each piece. The last word shows that nothing was cut off.
import ./arrangement { Arrangement, Drink }
import ./pieces { Form, Piece, Stuff }

const opening = "table="
const closing = "_end"

// Whether it's meant to be a table, however little of it is left.
pub fn is_meant(fragment: Str) -> Bool {
  fragment.starts_with(opening) or (not fragment.is_empty() and opening.starts_with(fragment))
}

pub fn write(arranged: Arrangement) -> Text {
  // A link gives back exactly the table that it was made from.
  claim read(result) == arranged

  "{opening}{write_parts(arranged)}{closing}"
}

fn write_parts(arranged: Arrangement) -> Text {
  claim result.parts('_').size == arranged.pieces.size + 1
  claim result.parts('_')[0] == write_setting(arranged)
  claim every i, piece in arranged.pieces { result.parts('_')[i + 1] == write_piece(piece) }

  var text = write_setting(arranged)
  for i, piece in arranged.pieces {
    invariant text.parts('_').size == i + 1 and text.parts('_')[0] == write_setting(arranged)

    text = "{text}_{write_piece(piece)}"
  }

  text
}

fn write_setting(arranged: Arrangement) -> Text {
  claim not result.has('_') and read_setting(result) == (arranged.drink, arranged.eye)

  "{arranged.drink.name},{arranged.eye}"
}

fn write_piece(piece: Piece) -> Text {
  claim not result.has('_') and read_piece(result) == piece

  "{piece.form.name},{piece.stuff.word()},{piece.size},{piece.across},{piece.up},{piece.turn}"
}

pub fn read(fragment: Str) -> Arrangement? {
  parts = (try (try fragment.strip_prefix(opening)).strip_suffix(closing)).split('_').list()
  (drink, eye) = try read_setting(try parts.first())
  laid = parts[1..].map(read_piece)
  if laid.has(none) { return none }
  arrangement.of(drink, eye, laid.filter_map(piece => piece)) catch _ { return none }
}

fn read_setting(part: Str) -> (Drink, Int)? {
  [drink, eye] = part.split(',').list() else return none
  (try Drink.from_name(drink), try eye.to_int())
}

fn read_piece(part: Str) -> Piece? {
  [form, stuff, size, across, up, turn] = part.split(',').list() else return none
  Piece {
    form: try Form.from_name(form),
    stuff: try Stuff.from_word(stuff),
    size: try size.to_int(),
    across: try across.to_int(),
    up: try up.to_int(),
    turn: try turn.to_int(),
  }
}
