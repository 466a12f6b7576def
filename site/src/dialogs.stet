// Which dialog is open.
import ./game
import ./my_table
import ./pilot

pub type Dialog = tables | help | share

pub var current: Dialog? = none

// Nothing goes on behind a dialog.
pub fn open(dialog: Dialog) {
  game.pause()
  pilot.let_go()
  my_table.settle()
  @current = dialog
}

pub fn close() { @current = none }
