// The table's name, and beside it what can be done with a laid one.
import icons { Icon }
import ../commands
import ../game
import ../sharing
import ./controls { ArrangeOrKeep }

pub view Heading() {
  if sharing.is_link_refused {
    <p class="alert warning" id="refused-link" role="alert">"That link isn't a table."</p>
  }
  <div class="heading">
    <hgroup>
      <h2>
        if game.table is :cafe(level) { <small>"Table {level.number()}"</small> " " }
        {game.seat.title()}
      </h2>
      // A shared table's is Keep's warning, which goes wherever Keep does.
      <p class.unseen={game.seat is :shared(_) and game.glint.is_seen()}>{game.seat.brief()}</p>
    </hgroup>
    if game.table is :laid(_) {
      // Once the glint is seen, this is under the picture instead.
      if game.phase != :arranging and not game.glint.is_seen() { <ArrangeOrKeep/> }
      <button on.click={commands.share()}><Icon name={icons.link}/>"Share"</button>
    }
  </div>
}
