// The fields by which My Table is laid.
import icons { Icon }
import ../laying/arrangement { Drink }
import ../laying/pieces { Form, Measure, Piece, Stuff }
import ../my_table
import ../picking
import ../refusals { Notice }
import ../typing { EyeField, MeasureField }

pub view Arranger() {
  <section class="panel arranger" aria-label="Arranging My Table">
    <Notice/>
    <Pieces/>
    if picking.piece is some(piece) { <PieceFields key={picking.position} piece={piece}/> }
    <div class="fields">
      <label>
        "Drink"
        <select value={my_table.kept.drink} on.change={my_table.make(:pour(value))}>
          for drink in Drink.all {
            <option value={drink.name}>{drink.material.label}</option>
          }
        </select>
      </label>
      <EyeField/>
    </div>
  </section>
}

view Pieces() {
  <div class="choices" role="group" aria-label="Add a piece">
    for form in Form.all {
      <button aria-label="Add {form.name}" on.click={picking.add(form)}>
        <Icon name={icons.plus}/>{form.label}
      </button>
    }
  </div>
  <div
    class="choices"
    id="pieces"
    tabindex="-1"
    role="group"
    aria-label="Pieces, in the order added"
  >
    for position, piece in my_table.kept.pieces key position {
      <button
        class="small"
        aria-pressed={position == picking.position}
        on.click={picking.pick(position)}
      >
        "{position + 1}. {piece.stuff.label()} {piece.form.name}"
      </button>
    }
    if my_table.kept.pieces.is_empty() { <p class="muted">"There are no pieces yet."</p> }
  </div>
}

view PieceFields(piece: Piece) {
  <div class="fields piece">
    <label>
      "Material"
      <select
        value={Text(piece.stuff.word())}
        on.change={picking.alter(Piece { ..piece, stuff: Stuff.from_word(value) else return })}
      >
        for stuff in Stuff.every_kind() key stuff.word() {
          <option value={stuff.word()}>{stuff.label()}</option>
        }
      </select>
    </label>
    <label>
      "Shape"
      <select value={piece.form} on.change={picking.alter(Piece { ..piece, form: value })}>
        for form in Form.all { <option value={form.name}>{form.label}</option> }
      </select>
    </label>
    for measure in Measure.all { <MeasureField piece={piece} measure={measure}/> }
    <button
      on.click={
        picking.remove()
        Window.focus("pieces")
      }
    >
      <Icon name={icons.trash}/>"Remove"
    </button>
  </div>
}
