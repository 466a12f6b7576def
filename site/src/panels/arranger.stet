// The fields by which My Table is laid.
import icons { Icon }
import ../laying/arrangement { Drink }
import ../laying/pieces { Form, Measure, Piece, Stuff }
import ../my_table
import ./refusals { Notice }

pub view Arranger() {
  <section class="panel arranger" aria-label="Arranging My Table">
    <Notice/>
    <Pieces/>
    if my_table.picked_piece is some(piece) { <PieceFields key={my_table.picked} piece={piece}/> }
    <div class="fields">
      <label>
        "Drink"
        <select value={my_table.kept.drink} on.change={my_table.make(:pour(value))}>
          for drink in Drink.all {
            <option value={drink.name}>{drink.material.label}</option>
          }
        </select>
      </label>
      <NumberField
        label="Eye height (cm)"
        number={pieces.centimeters(my_table.kept.eye)}
        on.enter={my_table.type_eye(value)}
      />
    </div>
  </section>
}

view Pieces() {
  <div class="choices" role="group" aria-label="Add a piece">
    for form in Form.all {
      <button aria-label="Add {form.name}" on.click={my_table.add(form)}>
        <Icon name={icons.plus}/>{form.label}
      </button>
    }
  </div>
  <div
    class="choices"
    id="pieces"
    tabindex="-1"
    role="group"
    aria-label="Pieces, in the order added"
  >
    for position, piece in my_table.kept.pieces key position {
      <button
        class="small"
        aria-pressed={position == my_table.picked}
        on.click={my_table.pick(position)}
      >
        "{position + 1}. {piece.stuff.label()} {piece.form.name}"
      </button>
    }
    if my_table.kept.pieces.is_empty() { <p class="muted">"There are no pieces yet."</p> }
  </div>
}

view PieceFields(piece: Piece) {
  <div class="fields piece">
    <label>
      "Material"
      <select
        value={Text(piece.stuff.word())}
        on.change={my_table.alter(Piece { ..piece, stuff: Stuff.from_word(value) else return })}
      >
        for stuff in Stuff.every_kind() key stuff.word() {
          <option value={stuff.word()}>{stuff.label()}</option>
        }
      </select>
    </label>
    <label>
      "Shape"
      <select value={piece.form} on.change={my_table.alter(Piece { ..piece, form: value })}>
        for form in Form.all { <option value={form.name}>{form.label}</option> }
      </select>
    </label>
    for measure in Measure.all {
      <NumberField
        label={measure.label}
        number={piece.reading(measure)}
        step={measure.step}
        on.enter={my_table.type_number(measure, value)}
      />
    }
    <button
      on.click={
        my_table.remove()
        Window.focus("pieces")
      }
    >
      <Icon name={icons.trash}/>"Remove"
    </button>
  </div>
}

// It has no least or greatest value, since the table gives its own reasons for refusing one.
view NumberField(label: Str, number: F64, step: F64 = 0.5, on.enter: F64) {
  <label>
    {label}
    <input type="number" step={step} value={number} on.change={on.enter(value)}/>
  </label>
}
