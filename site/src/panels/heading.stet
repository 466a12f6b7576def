// The table's name, and beside it what can be done with a laid one.
import icons { Icon }
import ../commands
import ../game
import ../levels
import ../sharing
import ./arrange_or_keep

pub view Heading() {
  if sharing.is_link_refused {
    <p class="alert warning" id="refused-link" role="alert">"That link isn't a table."</p>
  }
  <div class="heading">
    <hgroup>
      <h2>
        if game.table is :cafe(level) { <small>"Table {level.number()}"</small> " " }
        {game.seat.title()}
      </h2>
      match game.seat {
        :cafe(level) => <p>{levels.brief(level)}</p>
        :mine => <p>"Lay it as you like."</p>
        :shared(_) => <arrange_or_keep.WarningUnderTitle/>
      }
    </hgroup>
    <arrange_or_keep.BesideTitle/>
    if game.table is :laid(_) {
      <button on.click={commands.share()}><Icon name={icons.link}/>"Share"</button>
    }
  </div>
}
