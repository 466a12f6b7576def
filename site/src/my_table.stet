// My Table, which is kept in the browser, and the changes that this visit has made to it.
import browser
import storage
import extra/undo
import ./game
import ./laying/arrangement { Arrangement, Change }
import ./laying/pieces { Form, Measure, Piece, Refusal }
import ./vector { Vector }

live saved = storage.slot("my-table", arrangement.start(), on.outside_change: follow_other_tab())
pub live kept: Arrangement = @saved.value

var history = undo.History<Arrangement>.new(max_steps: Size.max_items())
pub live can_undo = @history.can_undo()

// The pointer took hold of the picked piece at `grip`, and would now put it down as `moved`.
data Drag { pointer: Int, position: Size, grip: Vector, moved: Piece }

// Nothing is saved until the piece is let go, so a drag is one change.
var drag: Drag? = none
pub live dragged: Piece? = @drag?.moved

pub live on_show: Arrangement = if @drag is some(drag) {
  @kept.after(:alter(drag.position, drag.moved)) catch _ { @kept }
} else {
  @kept
}

// Why the latest press or key didn't make its changes. One press can ask for two, since it also
// leaves the field that was being typed in.
var refused: List<Refusal> = []

// Those, and why the change that's being dragged won't be made.
pub live refusals = with_reason(@refused, @dragged?.fault())

fn with_reason(reasons: [Refusal], another: Refusal?) -> List<Refusal> {
  if another is some(reason) and not reasons.has(reason) { reasons + [reason] } else { reasons }
}

// These hear of the next thing that's done before any control does, or any field is left.
task put_away_refusals {
  window.on_pointerdown(_ => @refused = [], capture: true)
  window.on_keydown(event => if not event.repeat { @refused = [] }, capture: true)
  window.on_input(_ => @refused = [], capture: true)
}

// The place in the list of the piece whose numbers are on show.
pub var picked: Size? = none

pub live picked_piece: Piece? = if @picked is some(position) {
  @on_show.pieces.get(position)
} else {
  none
}

pub fn make(change: Change) {
  changed = @kept.after(change) catch reason { return refuse(reason) }
  settle()
  if changed == @kept { return }
  @history.record(@kept)
  @saved.set(changed)
}

fn refuse(reason: Refusal) {
  settle()
  @refused = with_reason(@refused, reason)
}

pub fn type_eye(centimeters: F64) {
  make(:seat(pieces.length_from(centimeters) catch reason { return refuse(reason) }))
}

pub fn pick(position: Size) {
  settle()
  @picked = position
}

pub fn add(form: Form) {
  position = @kept.pieces.size
  make(:add(form))
  if @kept.pieces.size > position { @picked = position }
}

pub fn alter(piece: Piece) { make(:alter(@picked else return, piece)) }

pub fn type_number(measure: Measure, typed: F64) {
  piece = @picked_piece else return
  alter(piece.with_typed(measure, typed) catch reason { return refuse(reason) })
}

pub fn remove() {
  make(:remove(@picked else return))
  @picked = none
}

pub fn grab(pointer: Int, place: Vector) {
  if @drag is some(drag) and drag.pointer != pointer { return }
  position = @kept.piece_at(place, @picked) else return
  pick(position)
  @drag = Drag { pointer, position, grip: place, moved: @kept.pieces[position] }
}

pub fn drag_to(pointer: Int, place: Vector) {
  if @drag is some(drag) and drag.pointer == pointer {
    @drag = Drag { ..drag, moved: @kept.pieces[drag.position].moved_by(place - drag.grip) }
  }
}

pub fn drop(pointer: Int) {
  if @drag is some(drag) and drag.pointer == pointer { make(:alter(drag.position, drag.moved)) }
}

pub fn cancel_drag(pointer: Int) {
  if @drag?.pointer == pointer { settle() }
}

pub fn undo_change() {
  settle()
  var earlier = copy @kept
  if @history.undo(edit earlier) { @saved.set(earlier) }
}

// Puts away any drag that's unfinished.
pub fn settle() { @drag = none }

// Undoing this tab's changes would now erase the other's.
fn follow_other_tab() {
  settle()
  @history.clear()
  if game.seat == :mine { game.put_away_rides() }
}
