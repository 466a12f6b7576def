// Arrange, at My Table, or Keep and its warning, at a shared one. The heading and the controls each
// have a place for them, and this decides which is filled.
import icons { Icon }
import ../commands
import ../game
import ../sharing

const warning = "Keep replaces My Table."

type Place = heading | controls | nowhere

// Once the glint is seen, it's the thing to do next.
live place: Place = if game.phase == :arranging {
  :nowhere
} else if game.glint.is_seen() {
  :controls
} else {
  :heading
}

pub view BesideTitle() {
  if @place == :heading { <Button/> }
}

// It leaves its line empty when it goes, so that the picture doesn't move.
pub view WarningUnderTitle() {
  <p class.vacated={@place != :heading}>{warning}</p>
}

pub view InControls() {
  if @place == :controls {
    <Button is_primary/>
    if game.seat is :shared(_) { <p class="under-keep muted">{warning}</p> }
  }
}

view Button(is_primary: Bool = false) {
  match game.seat {
    :cafe(_) => {}
    :mine => <button class.primary={is_primary} on.click={commands.arrange()}>
      <Icon name={icons.shapes}/>"Arrange"
    </button>
    :shared(_) => <button class.primary={is_primary} on.click={sharing.keep()}>
      <Icon name={icons.bookmark}/>"Keep"
    </button>
  }
}
