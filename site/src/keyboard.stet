// Decides who gets each key: a shortcut, the main button, the focused control or the pilot.
import widgets/shortcuts { Command }
import ./commands { Order }
import ./game
import ./pilot

pub live all_shortcuts =
  Order.all.map(order => Command { id: order, label: order.label, keys: order.keys })

var listener = shortcuts.Listener()

// Whether there has been a click or a tap since Tab last moved the focus.
var has_clicked = false

pub fn note_click() { @has_clicked = true }

pub fn press_key(event: KeyEvent) {
  if @listener.press(event, @all_shortcuts) is some(order) and not event.repeat {
    commands.run(order)
  }

  if event.key == "Tab" and not (event.alt or event.ctrl or event.meta) { @has_clicked = false }
  if event.key == " " and is_space_for_game(event) { press_space(event) }
  pilot.press_key(event)
}

// A button takes Space itself if it was reached with Tab, or if the press began after the ride, or
// while the table is being arranged.
fn is_space_for_game(event: KeyEvent) -> Bool {
  if game.phase == :arranging { return false }
  event.target_is_self or (@has_clicked and (game.phase != :ended or event.repeat))
}

pub fn press_space(event: KeyEvent) {
  event.prevent_default()
  event.stop_propagation()
  if not event.repeat { game.proceed() }
}
