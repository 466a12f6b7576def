// My Table, which is kept in the browser, and the changes that this visit has made to it.
import storage
import extra/undo
import ./game
import ./laying/arrangement { Arrangement, Change }
import ./laying/pieces { Form, Measure, Piece, Refusal }

live saved = storage.slot("my-table", arrangement.start(), on.outside_change: follow_other_tab())
pub live kept: Arrangement = @saved.value

var history = undo.History<Arrangement>.new(max_steps: Size.max_items())
pub live can_undo = @history.can_undo()

// Why the latest change wasn't made.
pub var refusal: Refusal? = none

// The place in the list of the piece whose numbers are on show.
pub var picked: Size? = none

pub live picked_piece: Piece? = if @picked is some(position) {
  @kept.pieces.get(position)
} else {
  none
}

pub fn make(change: Change) {
  changed = @kept.after(change) catch reason { return refuse(reason) }
  settle()
  if changed == @kept { return }
  @history.record(@kept)
  @saved.set(changed)
}

fn refuse(reason: Refusal) { @refusal = reason }

pub fn type_eye(centimeters: F64) {
  make(:seat(pieces.length_from(centimeters) catch reason { return refuse(reason) }))
}

pub fn pick(position: Size) {
  settle()
  @picked = position
}

pub fn add(form: Form) {
  position = @kept.pieces.size
  make(:add(form))
  if @refusal is none { @picked = position }
}

pub fn alter(piece: Piece) { make(:alter(@picked else return, piece)) }

pub fn type_number(measure: Measure, typed: F64) {
  piece = @picked_piece else return
  alter(piece.with_typed(measure, typed) catch reason { return refuse(reason) })
}

pub fn remove() {
  make(:remove(@picked else return))
  @picked = none
}

pub fn undo_change() {
  settle()
  var earlier = copy @kept
  if @history.undo(edit earlier) { @saved.set(earlier) }
}

// Drops whatever was left over from the change before.
pub fn settle() { @refusal = none }

// Undoing this tab's changes would now erase the other's.
fn follow_other_tab() {
  settle()
  @history.clear()
  if game.seat == :mine { game.put_away_rides() }
}
