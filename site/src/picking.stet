// Which piece of My Table is picked, and so has its numbers on show.
import ./dragging
import ./laying/pieces { Form, Piece }
import ./my_table

// Its place in the list of pieces.
pub var position: Size? = none

pub live piece: Piece? = if @position is some(position) {
  my_table.on_show.pieces.get(position)
} else {
  none
}

pub fn pick(chosen: Size) {
  dragging.stop()
  @position = chosen
}

// The new piece is picked, unless it's refused.
pub fn add(form: Form) {
  next = my_table.kept.pieces.size
  my_table.make(:add(form))
  if my_table.kept.pieces.size > next { @position = next }
}

pub fn alter(altered: Piece) { my_table.make(:alter(@position else return, altered)) }

pub fn remove() {
  my_table.make(:remove(@position else return))
  @position = none
}
