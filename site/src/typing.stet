// A typed number takes effect when its field loses the focus, and is lost if the field goes first.
import browser

// Call this before taking a field away by anything that may not have moved the focus.
pub fn finish() {
  leave_field()
  await next_draw()
}

fn leave_field() {
  if document.active_element is some(field) and field.matches("[type=number]") { field.blur() }
}

// A page that's out of sight may be closed or reloaded, or have its table changed by another tab.
task finish_when_hidden { document.on_visibilitychange(_ => leave_field()) }
