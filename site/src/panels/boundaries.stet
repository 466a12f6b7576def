// The replay's list of boundaries, which fills in as the glint meets them.
import extra/data_table
import ../commands
import ../game
import ../playback
import ../replay { Row }
import ./swatch { Sides }

// The order is the point of the list, so no column can be sorted.
const columns = [
  data_table.column("number", "No.", sortable: false, width: 48),
  data_table.column("from", "Boundary", sortable: false, width: 112),
  data_table.column("is_reflection", "Light", sortable: false, width: 64),
  data_table.column("angle_in", "In", sortable: false, width: 52),
  data_table.column("angle_out", "Out", sortable: false, width: 60),
]

// These are in pixels, and agree with boundaries.css and with the loop over the rows.
const row_height = 32
const rows_in_view = 10

pub view Boundaries() {
  <section class="panel boundaries">
    <h3>"Replay" <small>{playback.rows.size.with_noun("boundary", "boundaries")}</small></h3>
    if playback.rows.is_empty() {
      <p class="muted">"Each boundary that you meet will be listed here, in order."</p>
    } else {
      <Rows/>
    }
  </section>
}

view Rows() {
  live table = data_table.table(playback.rows, row => "{row.number}", columns, is_paged: false)

  // The list keeps up with a glint that's moving, and stays put while a row is being picked.
  task keep_up {
    run while playback.is_playing or not playback.is_rewound
    restart on playback.boundaries_met

    // Asking for a row by name would scroll the page too, and on a phone the picture would go.
    Window.scroll("boundary-rows", 0, max(playback.boundaries_met - rows_in_view, 0) * row_height)
  }

  <data_table.Table
    table={@table}
    label="Boundaries met"
    cards={false}
    id="boundary-rows"
    class="rows"
    // After a ride, Space is left to scroll the list or pick a row.
    on.keydown.space={if game.phase != :ended { commands.press_space(event) }}
  >
    // The table's own body only guesses the height of the rows that aren't drawn.
    view body() {
      for index, row in @table.page key row.id row_height 32 {
        <data_table.TableRow table={@table} index={index} row={row} cell={Cell}/>
      }
    }
  </data_table.Table>
}

view Cell(row: Row, field: Text) {
  match field {
    "number" => <Jump row={row}/>
    "from" => <Sides from={row.from} into={row.into}/>
    "is_reflection" => if row.is_reflection { <strong>"reflects"</strong> } else { "bends" }
    "angle_in" => "{row.angle_in.to_fixed(1)}°"
    else => "{row.angle_out.to_fixed(1)}°"
  }
}

view Jump(row: Row) {
  <button
    class="plain row-link"
    aria-label="Go to boundary {row.number}"
    aria-current={if row.number == playback.boundaries_met { "step" } else { none }}
    disabled={game.phase != :ended}
    on.click={playback.seek(row.seconds)}
  >
    "{row.number}"
  </button>
}
