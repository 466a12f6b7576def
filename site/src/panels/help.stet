// How to play, and the optics that the game rests on.
import widgets/dialog
import widgets/shortcuts
import ../keyboard
import ../optics { Material }
import ../ride
import ../words
import ./swatch { Swatch }

pub view Help(on.close) {
  <dialog.Dialog class="help" aria-label="How to play" on.close={on.close()}>
    <header>
      <h2>"How to play"</h2>
      <button class="ghost" on.click={on.close()}>"Close"</button>
    </header>
    <div class="columns">
      <div>
        <p>
          "A straw looks broken in a glass because light turns where water meets air. You are that light, and you have to get to someone's eye."
        </p>
        <p>
          <b>"Aim"</b>
          " by dragging on the picture, or with the arrow keys. Shift takes bigger steps. Space launches and pauses."
        </p>
        <p>
          <b>"Steer"</b>
          " by holding an arrow key, or by pressing where you want to go. You turn only {ride.turn_rate}° a second, so the surfaces have to do most of the work."
        </p>
        <p>
          <b>"Angles"</b>
          " at a boundary are measured from head on. Come in too shallow on the way into something thinner, and you reflect. Do that {ride.most_reflections} times without getting out into the air, and you're trapped."
        </p>
      </div>
      <div>
        <h3>"The denser, the slower"</h3>
        <ul class="speeds">
          for material in Material.all {
            <li class="material-{material.name}">
              <Swatch material={material}/>
              <span class="bar" style.width="{100.0 / material.index}%"></span>
              <span class="share">{words.speed_in(material)}</span>
            </li>
          }
        </ul>
        <h3>"Keys"</h3>
        <shortcuts.Sheet commands={keyboard.all_shortcuts}/>
      </div>
    </div>
  </dialog.Dialog>
}
