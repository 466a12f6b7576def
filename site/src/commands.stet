// What can be done by a key as well as by a button, and which dialog is open.
import widgets/shortcuts { Command }
import ./chimes
import ./game
import ./my_table
import ./pilot
import ./playback
import ./seats { Seat }
import ./sharing
import ./viewpoint

pub type Dialog = tables | help | share

pub table Order | label: Str             | keys: shortcuts.Keys {
  aim_again     | "Aim again"            | "a"
  hint          | "Show a hint"          | "h"
  replay        | "Replay the ride"      | "r"
  ride_on       | "Ride from here"       | "g"
  next_table    | "Go to the next table" | "n"
  tables        | "Choose a table"       | "t"
  follow        | "Follow the glint"     | "f"
  sound         | "Sound"                | "s"
  help          | "How to play"          | "?"
}

pub live all = Order.all.map(order => Command { id: order, label: order.label, keys: order.keys })
pub var open_dialog: Dialog? = none
var listener = shortcuts.Listener()

// Whether there has been a click or a tap since Tab last moved the focus.
var has_clicked = false

pub fn run(order: Order) {
  // These would take the focus away from the pieces.
  if game.phase == :arranging and order is :aim_again | :hint { return }
  match order {
    :aim_again => {
      game.aim_again()
      focus_main_button()
    }
    :hint => {
      game.show_hint()
      focus_main_button()
    }
    :next_table => {
      :cafe(level) = game.table else return
      sit_down(:cafe(level.next() else return))
    }
    :replay => playback.play_or_pause()
    :ride_on => {
      if not playback.is_rewound or @open_dialog is not none { return }
      game.take_up_at(playback.seconds)
      focus_main_button()
    }
    :follow => viewpoint.toggle_following()
    :sound => chimes.toggle()
    :tables => open(:tables)
    :help => open(:help)
  }
}

pub fn arrange() {
  pilot.let_go()
  game.arrange()
  Window.focus("arranger")
  show_picture()
}

// Goes to that table from wherever the player is, even from a dialog.
pub fn sit_down(seat: Seat) {
  game.sit_at(seat)
  if seat is not :shared(_) { sharing.leave_link() }
  close_dialog()
  focus_main_button()
  show_picture()
}

// Shows the picture and its controls, with as much as fits of what's above them. Moving the focus
// scrolls the page too, so this comes after that.
fn show_picture() {
  Window.scroll("html", 0, 0)
  Window.scroll_into_view("picture")
}

pub fn share() {
  sharing.copy_link()
  open(:share)
}

// Space then launches, and doesn't press the last button again.
pub fn focus_main_button() { Window.focus("proceed") }

fn open(dialog: Dialog) {
  game.pause()
  pilot.let_go()
  my_table.settle()
  @open_dialog = dialog
}

pub fn close_dialog() { @open_dialog = none }

pub fn note_click() { @has_clicked = true }

pub fn press_key(event: KeyEvent) {
  if @listener.press(event, @all) is some(order) and not event.repeat { run(order) }
  if event.key == "Tab" and not (event.alt or event.ctrl or event.meta) { @has_clicked = false }
  if event.key == " " and is_space_for_game(event) { press_space(event) }
  pilot.press_key(event)
}

// A button takes Space itself if it was reached with Tab, or if the press began after the ride, or
// while the table is being arranged.
fn is_space_for_game(event: KeyEvent) -> Bool {
  if game.phase == :arranging { return false }
  event.target_is_self or (@has_clicked and (game.phase != :ended or event.repeat))
}

pub fn press_space(event: KeyEvent) {
  event.prevent_default()
  event.stop_propagation()
  if not event.repeat { game.proceed() }
}
