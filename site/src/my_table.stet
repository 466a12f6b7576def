// My Table, which is kept in the browser.
import storage
import ./game
import ./laying/arrangement { Arrangement }

live saved = storage.slot("my-table", arrangement.start(), on.outside_change: follow_other_tab())
pub live kept: Arrangement = @saved.value

fn follow_other_tab() {
  if game.seat == :mine { game.put_away_rides() }
}
