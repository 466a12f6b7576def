// My Table, which is kept in the browser, and the changes to it that can be undone.
import storage
import extra/undo
import ./dragging
import ./game
import ./laying/arrangement { Arrangement, Change }
import ./refusals

live saved = storage.slot("my-table", arrangement.start(), on.outside_change: follow_other_tab())
pub live kept: Arrangement = @saved.value

// A piece that's being dragged is shown where it would land, if it's allowed there.
pub live on_show: Arrangement = if dragging.change is some(change) {
  @kept.after(change) catch _ { @kept }
} else {
  @kept
}

var history = undo.History<Arrangement>.new(max_steps: Size.max_items())
pub live can_undo = @history.can_undo()

pub fn make(change: Change) {
  changed = @kept.after(change) catch reason { return refusals.refuse(reason) }
  dragging.stop()
  if changed == @kept { return }
  @history.record(@kept)
  @saved.set(changed)
}

pub fn undo_change() {
  dragging.stop()
  var earlier = copy @kept
  if @history.undo(edit earlier) { @saved.set(earlier) }
}

// Undoing this tab's changes would now erase the other's.
fn follow_other_tab() {
  dragging.stop()
  @history.clear()
  if game.seat == :mine { game.put_away_rides() }
}
