// A dialog with a picture of every table, to choose one from.
import widgets/dialog
import ../commands
import ../game
import ../levels { Level }
import ../my_table
import ../picture/still_life { StillLife }
import ../scene
import ../seats { Seat, Table }
import ./goals { StarRow }

pub view Tables(on.close) {
  <dialog.Dialog class="tables" aria-label="Choose a table" on.close={on.close()}>
    <header>
      <h2>"Choose a table"</h2>
      <button class="ghost" on.click={on.close()}>"Close"</button>
    </header>
    if game.progress.first_unfinished() is none {
      <p class="ovation">
        "You've caught every eye in the cafe. Nobody here trusts a straw any more."
      </p>
    }
    <ul>
      for level in Level.all {
        <Card seat={:cafe(level)} table={:cafe(level)}>
          "{level.number()}. {level.title}" <StarRow level={level}/>
        </Card>
      }
      <Card seat={:mine} table={:laid(my_table.kept)}>{Seat.mine.title()}</Card>
    </ul>
  </dialog.Dialog>
}

view Card(seat: Seat, table: Table, children: view()) {
  <li>
    <button
      class="plain table-card"
      aria-label={seat.title()}
      aria-current={if seat == game.seat { "true" } else { none }}
      autofocus={seat == game.seat}
      on.click={commands.sit_down(seat)}
    >
      <svg viewBox="0 0 {scene.width} {scene.height}" aria-hidden="true">
        <StillLife id="card" table={table}/>
      </svg>
      <span class="name">children()</span>
    </button>
  </li>
}
