// A dialog with a picture of every table, to choose one from.
import widgets/dialog
import ../commands
import ../game
import ../levels { Level }
import ../picture/still_life { StillLife }
import ../scene
import ./goals { Marks }

pub view Tables(on.close) {
  <dialog.Dialog class="tables" aria-label="Choose a table" on.close={on.close()}>
    <header>
      <h2>"Choose a table"</h2>
      <button class="ghost" on.click={on.close()}>"Close"</button>
    </header>
    if game.progress.first_unfinished() is none {
      <p class="ovation">
        "You've caught every eye in the cafe. Nobody here trusts a straw any more."
      </p>
    }
    <ul>
      for level in Level.all {
        <li>
          <Card
            level={level}
            on.choose={
              game.sit_at(level)
              on.close()
              commands.focus_main_button()
            }
          />
        </li>
      }
    </ul>
  </dialog.Dialog>
}

view Card(level: Level, on.choose) {
  <button
    class="plain table-card"
    aria-label={level.title}
    aria-current={if level == game.level { "true" } else { none }}
    autofocus={level == game.level}
    on.click={on.choose()}
  >
    <svg viewBox="0 0 {scene.width} {scene.height}" aria-hidden="true">
      <StillLife level={level}/>
    </svg>
    <span class="name">"{level.number()}. {level.title}" <Marks level={level}/></span>
  </button>
}
