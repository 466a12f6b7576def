// Takes the player to what they need next, by moving the focus and scrolling the page.

// Space then launches, and doesn't press the last button again.
pub fn focus_main_button() { Window.focus("proceed") }

// It's just above the fields for arranging, so Tab goes on to those.
pub fn focus_notice() { Window.focus("notice") }

// Shows the picture and its controls, with as much as fits of what's above them. Moving the focus
// scrolls the page too, so call this after that.
pub fn show_picture() {
  Window.scroll("html", 0, 0)
  Window.scroll_into_view("picture")
}

pub fn show_refused_link() { Window.scroll_into_view("refused-link") }
