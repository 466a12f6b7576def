// Drags a piece of My Table. Nothing is saved until it's let go, so a drag is one change.
import ./laying/arrangement { Change }
import ./laying/pieces { Piece }
import ./my_table
import ./picking
import ./vector { Vector }

// The pointer took hold of the picked piece at `grip`, and would now put it down as `moved`.
data Drag { pointer: Int, position: Size, grip: Vector, moved: Piece }

var drag: Drag? = none
pub live piece: Piece? = @drag?.moved

// What letting go would ask for.
pub live change: Change? = @drag.map(drag => Change.alter(drag.position, drag.moved))

pub fn grab(pointer: Int, place: Vector) {
  if @drag is some(drag) and drag.pointer != pointer { return }
  position = my_table.kept.piece_at(place, picking.position) else return
  picking.pick(position)
  @drag = Drag { pointer, position, grip: place, moved: my_table.kept.pieces[position] }
}

pub fn move_to(pointer: Int, place: Vector) {
  if @drag is some(drag) and drag.pointer == pointer {
    @drag = Drag { ..drag, moved: my_table.kept.pieces[drag.position].moved_by(place - drag.grip) }
  }
}

pub fn drop(pointer: Int) {
  if @drag?.pointer == pointer and @change is some(change) { my_table.make(change) }
}

pub fn cancel(pointer: Int) {
  if @drag?.pointer == pointer { stop() }
}

// Puts away any drag that's unfinished.
pub fn stop() { @drag = none }
