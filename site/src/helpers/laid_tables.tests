// Makes tables that are laid by hand: some that are known, and any number at random.
import random
import ../laying/arrangement { Arrangement, Drink }
import ../laying/pieces { Form, Piece, Stuff }

fn halves(centimeters: F64) -> Int { (centimeters * 2.0).to_int() else panic("it's too long") }

// A piece, by its measurements in centimeters.
pub fn laid(form: Form, stuff: Str, size: F64, across: F64, up: F64, turn: Int = 0) -> Piece {
  Piece {
    form,
    stuff: Stuff.from_word(stuff) else panic("there's no such stuff"),
    size: halves(size),
    across: halves(across),
    up: halves(up),
    turn,
  }
}

pub fn table_of(laid_pieces: [Piece]) -> Arrangement {
  arrangement.of(:water, 31, laid_pieces) catch refusal { panic("{refusal.reason}") }
}

// These two tables come up again and again.
pub fn block_and_prism(turn: Int = 0) -> Arrangement {
  table_of([
    laid(:block, "wood", 6.0, 35.0, 11.0),
    laid(:prism, "crystal", 8.0, 33.0, 22.0, turn: turn),
  ])
}

pub fn bubble() -> Arrangement {
  table_of([laid(:block, "glass", 8.0, 32.0, 10.0), laid(:ball, "air", 4.0, 32.0, 10.0)])
}

// A level glint goes to and fro here many times before it's seen.
pub fn merry_go_round() -> Arrangement {
  mirrors = [
    laid(:block, "air", 4.0, 8.5, 6.0),
    laid(:prism, "diamond", 6.0, 10.0, 6.0),
    laid(:block, "diamond", 4.0, 28.0, 8.0),
    laid(:prism, "glass", 6.0, 24.0, 6.0, turn: 90),
    laid(:prism, "glass", 4.0, 44.0, 6.5, turn: 53),
  ]

  arrangement.of(:syrup, 18, mirrors) catch refusal { panic("{refusal.reason}") }
}

// It's somewhere in the room, but may not be allowed there.
pub fn any_piece(edit dice: random.Rng) -> Piece {
  Piece {
    form: Form.all[dice.below(3)],
    stuff: Stuff.every_kind()[dice.below(8)],
    size: 4 + dice.below(21),
    across: dice.below(100),
    up: dice.below(56),
    turn: if dice.below(2) == 0 { dice.below(24) * 15 } else { dice.below(360) },
  }
}

// These often touch each other, the room or the drink's surface, and have a face or a corner level
// with the glint's start.
fn awkward_piece(edit dice: random.Rng) -> Piece {
  size = 4 + 4 * dice.below(3)
  Piece {
    ..any_piece(edit dice),
    size,
    across: [size / 2, 12, 16, 20, 40, 44, 48, 52, 56, 96 - size / 2][dice.below(10)],
    up: [size / 2, 12 - size / 2, 12, 12 + size / 2, 23 - size / 2][dice.below(5)],
    turn: [0, 0, 0, 30, 45, 90, 180][dice.below(7)],
  }
}

// Half of these are awkward, and begin by opening the tumbler's side to a level glint.
pub fn any_table(edit dice: random.Rng) -> Arrangement {
  is_awkward = dice.below(2) == 0
  var kept = List<Piece>()
  if is_awkward {
    kept.push(laid(:block, "air", 4.0, [8.5, 20.0][dice.below(2)], 6.0))
  }

  wanted = min(1 + dice.below(12), 8)
  while kept.size < wanted {
    piece = if is_awkward { awkward_piece(edit dice) } else { any_piece(edit dice) }
    if piece.fault() is none { kept.push(piece) }
  }

  arrangement.of(Drink.all[dice.below(2)], 18 + dice.below(21), kept) catch refusal {
    panic("{refusal.reason}")
  }
}
