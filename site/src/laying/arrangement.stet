// A table that a player has laid, and the changes that can be made to it.
import json { Json }
import ../layouts { Layout }
import ../optics { Material }
import ../scene { Body, Prop, centimeter, tabletop }
import ../vector { Vector }
import ./pieces { Form, Piece, Refusal, step }

// Pieces lie on a grid, and one of its lines runs through the glint's start. Setting off this much
// higher keeps a glint off their very faces and corners, where rounding would choose its way.
const hair = 1e-3

pub table Drink | material: Material {
  water         | :water
  syrup         | :syrup
}

// The `eye` is that many half centimeters up. The pieces are in the order that they were added.
pub type Arrangement {
  pub readonly drink: Drink,
  pub readonly eye: Int,
  pub readonly pieces: List<Piece>,
}
  // Every laid table is within the limits, however it got there.
  claim is_within_limits(@eye, @pieces)

pub Arrangement is Json

pub fn is_within_limits(eye: Int, laid: [Piece]) -> Bool {
  18 <= eye <= 38 and laid.size <= 8 and laid.all(piece => piece.fault() is none)
}

pub fn start() -> Arrangement { Arrangement { drink: :water, eye: 31, pieces: [] } }

pub fn of(drink: Drink, eye: Int, laid: [Piece]) -> Arrangement fails Refusal {
  claim succeeds == is_within_limits(eye, laid)
  claim if succeeds {
    result.drink == drink and result.eye == eye and result.pieces == laid
  }

  if not (18 <= eye <= 38) { fail Refusal.eye }
  if laid.size > 8 { fail Refusal.count }
  for piece in laid {
    if piece.fault() is some(refusal) { fail refusal }
  }

  Arrangement { drink, eye, pieces: laid }
}

pub type Change =
  | pour(Drink)
  | seat(eye: Int)
  | add(Form)
  | alter(position: Size, piece: Piece)
  | remove(position: Size)
  | lay(Arrangement)

pub fn Arrangement.after(self, change: Change) -> Arrangement fails Refusal {
  var laid = copy @pieces
  match change {
    :pour(drink) => return of(drink, @eye, laid)
    :seat(eye) => return of(@drink, eye, laid)
    :lay(whole) => return whole
    :add(form) => laid.push(@new_piece(form))
    :alter(position, piece) => laid[position] = piece
    :remove(position) => _ = laid.remove(position)
  }

  of(@drink, @eye, laid)
}

// At each of these, a piece can be given any size and turn.
const spots: List<(Int, Int)> = [
  (56, 24), (66, 24), (76, 24), (46, 24), (56, 34), (66, 34), (76, 34), (46, 34),
]

// It's a small glass one, at the first spot that's as free as any.
fn Arrangement.new_piece(self, form: Form) -> Piece {
  choices =
    spots.map(((across, up)) => Piece { form, stuff: :clear(:glass), size: 8, across, up, turn: 0 })
  choices.sorted_by(choice => @pieces.count(piece => piece.shape().contains(choice.center())))[0]
}

// A small piece is hard to hit with a finger, so a press this near to one will do.
const finger_reach = 2.0 * centimeter

// Which piece a press at `place` takes hold of. That's the one that shows there, unless it hides
// the one that's `picked`.
pub fn Arrangement.piece_at(self, place: Vector, picked: Size?) -> Size? {
  gaps = @pieces.map(piece => piece.shape().distance_to(place))
  nearest = try gaps.min()
  if nearest > finger_reach { return none }
  near = List.filled_by(gaps.size, i => i).filter(i => gaps[i] == nearest)
  on_top = try (near.last_where(i => @pieces[i].stuff == :wood) else near.last())
  if picked is some(held) and near.has(held) and @pieces[held].size <= @pieces[on_top].size {
    return held
  }

  on_top
}

pub fn Arrangement.layout(self) -> Layout {
  // Each clear piece comes after the tumbler and those added before it, and no wood is left out.
  claim identical(result.scene.bodies[2..], @pieces.filter_map(body_of))
  claim every piece in @pieces {
    if piece.stuff == :wood {
      any prop in result.scene.props {
        prop.solid == :wood and identical(prop.shape, piece.shape())
      }
    }
  }

  var layout = layouts.lone_tumbler(@drink.material, tabletop - F64(@eye) * step, lift: hair)
  for piece in @pieces {
    match piece.stuff {
      :clear(material) => layout.scene.bodies.push(Body { material, shape: piece.shape() })
      :wood => layout.scene.props.push(Prop { solid: :wood, shape: piece.shape() })
    }
  }

  layout
}

spec fn body_of(piece: Piece) -> Body? {
  if piece.stuff is :clear(material) { Body { material, shape: piece.shape() } } else { none }
}
