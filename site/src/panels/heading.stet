// The table's name, and beside it what can be done with a laid one.
import ../game
import ./controls { ArrangeButton }

pub view Heading() {
  <div class="heading">
    <hgroup>
      <h2>
        if game.level is some(level) { <small>"Table {level.number()}"</small> " " }
        {game.seat.title()}
      </h2>
      <p>{game.seat.brief()}</p>
    </hgroup>
    // Once the glint is seen, this is under the picture instead.
    if game.level is none and game.phase != :arranging and not game.glint.is_seen() {
      <ArrangeButton/>
    }
  </div>
}
