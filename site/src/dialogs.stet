// Which dialog is open.
import ./dragging
import ./game
import ./pilot

pub type Dialog = tables | help | share

pub var current: Dialog? = none

// Nothing goes on behind a dialog.
pub fn open(dialog: Dialog) {
  game.pause()
  pilot.let_go()
  dragging.stop()
  @current = dialog
}

pub fn close() { @current = none }
