// A game in which the player rides a glint of light from a drinking straw to someone's eye.
import icons { Icon }
import widgets/tooltips
import ./game
import ./levels { Level }
import ./panels/boundaries { Boundaries }
import ./panels/caption { Caption }
import ./panels/controls { Controls }
import ./panels/goals { Goals }
import ./panels/loupe { Loupe }
import ./panels/stage { Stage }
import ./panels/tables { Tables }
import ./picture/room { Paints }
import ./pilot
import ./stars { Star }
import ./viewpoint

type Overlay = tables

var overlay: Overlay? = none

fn open(chosen: Overlay) {
  game.pause()
  @overlay = chosen
}

fn press_key(event: KeyEvent) {
  // On a button, Space is left to press that button.
  if event.key == " " and event.target_is_self {
    event.prevent_default()
    if not event.repeat { game.proceed() }
  }

  pilot.press_key(event)
}

view Page() {
  <div class="cafe dark" on.keydown={press_key(event)} on.keyup={pilot.release_key(event.key)}>
    <Paints/>
    <tooltips.Tooltips/>
    <header class="masthead">
      <h1>"Riding the Bent Light"</h1>
      <p class="total">
        <Icon name={icons.star}/>"{game.progress.total()} of {Level.all.size * Star.all.size}"
      </p>
      <button
        class="ghost icon"
        aria-label="Follow the glint"
        data-tip="Follow the glint"
        aria-pressed={viewpoint.is_following}
        on.click={viewpoint.toggle_following()}
      >
        <Icon name={icons.video}/>
      </button>
      <button class="ghost" on.click={open(:tables)}>
        <Icon name={icons.layout_grid}/>"Tables"
      </button>
    </header>
    <main>
      <hgroup>
        <h2><small>"Table {game.level.number()}"</small> " {game.level.title}"</h2>
        <p>{levels.brief(game.level)}</p>
      </hgroup>
      <div class="panel">
        <Stage/>
        <Caption/>
        <Controls/>
      </div>
      <Goals/>
    </main>
    <aside><Loupe/><Boundaries/></aside>
    if @overlay == :tables { <Tables on.close={@overlay = none}/> }
  </div>
}
