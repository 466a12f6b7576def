// A line along the foot of the picture, which says what to do or how the ride ended.
import ../game
import ../words

pub view Caption() {
  <p class="caption" class.seen={game.glint.is_seen()} role="status">
    if game.glint.ending is some(ending) {
      <strong>{words.ending_of(ending)}</strong>
      if game.apparent_straw is some(illusion) { " {words.illusion_of(illusion)}" }
    } else if game.phase == :arranging {
      "Add a piece, and then drag it or type its numbers."
    } else if game.phase == :aiming {
      if game.hint is none {
        "Drag on the picture or use the arrow keys to aim, and then launch."
      }
    } else if game.phase == :paused {
      "Paused."
    } else {
      "Hold an arrow key, or press where you want to go. Light hardly steers."
    }
    if game.hint is some(hint) { " " <span>{words.advice(hint)}</span> }
  </p>
}
