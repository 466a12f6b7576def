// The replay's list of boundaries, which fills in as the glint meets them.
import browser
import extra/data_table
import ../game
import ../keyboard
import ../playback
import ../replay { Row }
import ./swatch { Sides }

// The order is the point of the list, so no column can be sorted. None has a width here, since that
// would cut off longer words.
const columns = [
  data_table.column("number", "No.", sortable: false),
  data_table.column("from", "Boundary", sortable: false),
  data_table.column("is_reflection", "Light", sortable: false),
  data_table.column("angle_in", "In", sortable: false),
  data_table.column("angle_out", "Out", sortable: false),
]

// This agrees with boundaries.css.
const rows_in_view = 10

// Scrolls the list until that row is just under its heading. Asking for a row by name would scroll
// the page too, and on a phone the picture would go.
fn scroll_to_row(number: Int) {
  // Rows that aren't drawn have only a guess for a height, so a long way takes a few steps.
  for _ in 0..10 {
    await next_draw()
    list = document.query_selector("#boundary-rows") else return
    before = list.scroll_top
    list.scroll_top = before + (distance_to_row(list, number) else return)
    if list.scroll_top.is_near(before, 1.0) { return }
    _ = await Window.next_frame()
  }
}

// It's measured from the nearest row that's drawn.
fn distance_to_row(list: Element, number: Int) -> F64? {
  nearest = try list.query_selector_all("tbody tr").min_by(row => (number - number_of(row)).abs())
  box = nearest.get_bounding_client_rect()
  heading = (try list.query_selector("th")).get_bounding_client_rect()
  box.top + F64(number - number_of(nearest)) * box.height - heading.bottom
}

// The table counts its heading as a row.
fn number_of(row: Element) -> Int {
  (row.get_attribute("aria-rowindex")?.to_int() else panic("the row has no index")) - 1
}

pub view Boundaries() {
  <section class="panel boundaries">
    <h3>"Replay" <small>{playback.rows.size.with_noun("boundary", "boundaries")}</small></h3>
    if playback.rows.is_empty() {
      <p class="muted">"Each boundary that you meet will be listed here, in order."</p>
    } else {
      <Rows/>
    }
  </section>
}

view Rows() {
  live table = data_table.table(playback.rows, row => "{row.number}", columns, is_paged: false)

  // The list keeps up with a glint that's moving, and stays put while a row is being picked.
  task keep_up {
    run while playback.is_playing or not playback.is_rewound
    restart on playback.boundaries_met

    await scroll_to_row(max(playback.boundaries_met - rows_in_view, 0) + 1)
  }

  <data_table.Table
    table={@table}
    label="Boundaries met"
    cards={false}
    id="boundary-rows"
    class="rows"
    // After a ride, Space is left to scroll the list or pick a row.
    on.keydown.space={if game.phase != :ended { keyboard.press_space(event) }}
  >
    // The table's own body makes a worse guess at the height of the rows that aren't drawn.
    view body() {
      for index, row in @table.page key row.id row_height 32 {
        <data_table.TableRow table={@table} index={index} row={row} cell={Cell}/>
      }
    }
  </data_table.Table>
}

view Cell(row: Row, field: Text) {
  match field {
    "number" => <Jump row={row}/>
    "from" => <Sides from={row.from} into={row.into}/>
    "is_reflection" => if row.is_reflection { <strong>"reflects"</strong> } else { "bends" }
    "angle_in" => "{row.angle_in.to_fixed(1)}°"
    else => "{row.angle_out.to_fixed(1)}°"
  }
}

view Jump(row: Row) {
  <button
    class="plain row-link"
    aria-label="Go to boundary {row.number}"
    aria-current={if row.number == playback.boundaries_met { "step" } else { none }}
    disabled={game.phase != :ended}
    on.click={playback.seek(row.seconds)}
  >
    "{row.number}"
  </button>
}
