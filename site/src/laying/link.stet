// A laid table as the part of a link after its "#", such as
// "table=water-31_ball-ice-8-56-24-0_end". That's the drink and the eye, and then each piece. The
// last word shows that nothing was cut off.
import ./arrangement { Arrangement, Drink }
import ./pieces { Form, Piece, Stuff }

const opening = "table="
const closing = "_end"

// Whether it's meant to be a table, however little of it is left.
pub fn is_meant(fragment: Str) -> Bool {
  fragment.starts_with(opening) or (not fragment.is_empty() and opening.starts_with(fragment))
}

pub fn write(arranged: Arrangement) -> Text {
  tested claim read(result) == arranged

  parts = ["{arranged.drink.name}-{arranged.eye}"] + arranged.pieces.map(write_piece)
  "{opening}{parts.join("_")}{closing}"
}

fn write_piece(piece: Piece) -> Text {
  "{piece.form.name}-{piece.stuff.word()}-{piece.size}-{piece.across}-{piece.up}-{piece.turn}"
}

pub fn read(fragment: Str) -> Arrangement? {
  parts = (try (try fragment.strip_prefix(opening)).strip_suffix(closing)).split('_').list()
  [drink, eye] = (try parts.first()).split('-').list() else return none
  var laid = List<Piece>()
  for part in parts[1..] { laid.push(try read_piece(part)) }
  arrangement.of(try Drink.from_name(drink), try eye.to_int(), laid) catch _ { return none }
}

fn read_piece(part: Str) -> Piece? {
  [form, stuff, size, across, up, turn] = part.split('-').list() else return none
  Piece {
    form: try Form.from_name(form),
    stuff: try Stuff.from_word(stuff),
    size: try size.to_int(),
    across: try across.to_int(),
    up: try up.to_int(),
    turn: try turn.to_int(),
  }
}
