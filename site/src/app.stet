// A game in which the player rides a glint of light from a drinking straw to someone's eye.
import ./game
import ./levels
import ./panels/boundaries { Boundaries }
import ./panels/caption { Caption }
import ./panels/controls { Controls }
import ./panels/loupe { Loupe }
import ./panels/stage { Stage }
import ./picture/room { Paints }
import ./pilot

fn press_key(event: KeyEvent) {
  // On a button, Space is left to press that button.
  if event.key == " " and event.target_is_self {
    event.prevent_default()
    if not event.repeat { game.proceed() }
  }

  pilot.press_key(event)
}

view Page() {
  <div class="cafe dark" on.keydown={press_key(event)} on.keyup={pilot.release_key(event.key)}>
    <Paints/>
    <header class="masthead"><h1>"Riding the Bent Light"</h1></header>
    <main>
      <hgroup>
        <h2><small>"Table {game.level.number()}"</small> " {game.level.title}"</h2>
        <p>{levels.brief(game.level)}</p>
      </hgroup>
      <div class="panel">
        <Stage/>
        <Caption/>
        <Controls/>
      </div>
    </main>
    <aside><Loupe/><Boundaries/></aside>
  </div>
}
