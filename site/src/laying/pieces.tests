import random
import ../helpers/laid_tables { any_piece, laid }

fn corners_of(piece: Piece) -> List<Text> {
  :polygon(corners) = piece.shape() else panic("it's round")
  corners.map(corner => "{corner.x.to_fixed(1)} {corner.y.to_fixed(1)}")
}

test "at 0° a block is level and a prism points up, and a turn is clockwise" {
  expect corners_of(laid(:block, "glass", 4.0, 30.0, 10.0))
    == ["640.0 360.0", "640.0 440.0", "560.0 440.0", "560.0 360.0"]
  expect corners_of(laid(:prism, "glass", 6.0, 30.0, 10.0))
    == ["600.0 330.7", "660.0 434.6", "540.0 434.6"]
  expect corners_of(laid(:prism, "glass", 6.0, 30.0, 10.0, turn: 90))[0] == "669.3 400.0"
  expect laid(:ball, "glass", 6.0, 30.0, 10.0).shape() == :disc(at(600.0, 400.0), 60.0)
}

fn fault_at(form: Form, size: F64, across: F64, up: F64, turn: Int) -> Refusal? {
  laid(form, "glass", size, across, up, turn: turn).fault()
}

test fault_at {
  :block, 4.0, 30.0, 2.0, 0   => none
  :block, 4.0, 46.0, 2.0, 0   => none
  :block, 4.0, 30.0, 25.0, 0  => none
  :block, 4.0, 14.0, 3.5, 0   => none
  :block, 4.0, 14.0, 8.5, 0   => none
  :block, 4.0, 2.0, 2.0, 270  => none
  :block, 4.0, 30.0, 1.5, 0   => :tabletop
  :block, 4.0, 46.5, 2.0, 0   => :far_edge
  :block, 4.0, 30.0, 25.5, 0  => :ceiling
  :block, 4.0, 14.0, 4.0, 0   => :glint
  :block, 4.0, 1.5, 2.0, 0    => :wall
  :block, 4.0, 30.0, 2.0, 45  => :tabletop
  :block, 12.5, 30.0, 12.0, 0 => :size
  :block, 1.5, 30.0, 12.0, 0  => :size
  :block, 12.0, 14.0, 6.0, 0  => :glint
  :ball, 12.0, 14.0, 6.0, 0   => :glint
  :ball, 2.0, 1.0, 1.0, 0     => none
  :prism, 12.0, 30.0, 6.0, 90 => none
  :prism, 12.0, 30.0, 5.5, 90 => :tabletop
}

// The limits again, in centimeters up from the table, with none of the game's geometry. It walks
// round the outline by steps of a hundredth of a centimeter or less.
fn outline_in_cm(piece: Piece) -> List<(F64, F64)> {
  (size, per_side) = (F64(piece.size) / 2.0, if piece.form == :block { 1200 } else { 1600 })
  List.filled_by(4800, i => {
    (side, along) = (F64(i / per_side), F64(i % per_side) / F64(per_side) - 0.5)
    (x, y, angle) = match piece.form {
      :ball => (0.0, size / 2.0, F64(i) * 360.0 / 4800.0)
      :block => (along * size, -size / 2.0, F64(piece.turn) + side * 90.0)
      :prism => (-along * size, -size / 12.0.sqrt(), F64(piece.turn) + side * 120.0)
    }

    (sin, cos) = (angle.to_radians().sin(), angle.to_radians().cos())
    (F64(piece.across) / 2.0 + x * cos + y * sin, F64(piece.up) / 2.0 - x * sin + y * cos)
  })
}

fn is_allowed_by_model(piece: Piece) -> Bool {
  points = outline_in_cm(piece)
  (start_x, start_y) = (857.0 / 60.0, 6.0)

  // An outline that has the start inside it has points in every direction from there.
  is_round_start = [0.0, 1.0, 2.0, 3.0].all(quarter => {
    (c, s) = ((quarter * 90.0).to_radians().cos(), (quarter * 90.0).to_radians().sin())
    points.any(((x, y)) => {
      (dx, dy) = (x - start_x, y - start_y)
      dx * c + dy * s > 0.0 and (dx * s - dy * c).abs() < 0.01
    })
  })

  not is_round_start
    and points.all(((x, y)) => -1e-9 <= x <= 48.0 + 1e-9 and -1e-9 <= y <= 27.2 + 1e-9)
    and points.all(((x, y)) => (x - start_x).hypot(y - start_y) >= 0.5 - 1e-9)
}

test "a piece is allowed just when a walk round its outline keeps within the limits" (seed: u32) {
  set_time_limit(120s)
  var dice = random.new(Int(seed))
  piece = any_piece(edit dice)
  expect (piece.fault() is none) == is_allowed_by_model(piece)
}
