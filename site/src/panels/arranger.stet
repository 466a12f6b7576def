// The fields by which My Table is laid.
import ../laying/arrangement { Drink }
import ../laying/pieces
import ../my_table

pub view Arranger() {
  <section class="panel arranger" id="arranger" tabindex="-1" aria-label="Arranging My Table">
    <div class="notice">
      if my_table.refusal is some(refusal) {
        <p class="refusal" role="alert">{refusal.reason}</p>
      } else {
        <p class="muted">
          "Where pieces overlap, the later one fills the space. Wood always stops the glint."
        </p>
      }
    </div>
    <div class="fields">
      <label>
        "Drink"
        <select value={my_table.kept.drink} on.change={my_table.make(:pour(value))}>
          for drink in Drink.all {
            <option value={drink.name}>{drink.material.label}</option>
          }
        </select>
      </label>
      <NumberField
        label="Eye height (cm)"
        number={pieces.centimeters(my_table.kept.eye)}
        on.enter={my_table.type_eye(value)}
      />
    </div>
  </section>
}

// It has no least or greatest value, since the table gives its own reasons for refusing one.
view NumberField(label: Str, number: F64, step: F64 = 0.5, on.enter: F64) {
  <label>
    {label}
    <input type="number" step={step} value={number} on.change={on.enter(value)}/>
  </label>
}
