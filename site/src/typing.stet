// The fields for My Table's numbers. A typed number is taken at Enter or when its field loses the
// focus. It's refused here if it's between steps, and by my_table.make if it's beyond a limit.
import browser
import ./laying/pieces { Measure, Piece }
import ./my_table
import ./picking
import ./refusals

pub view EyeField() {
  <NumberField
    label="Eye height (cm)"
    number={pieces.centimeters(my_table.kept.eye)}
    on.enter={take_eye(value)}
  />
}

fn take_eye(centimeters: F64) {
  eye = pieces.length_from(centimeters) catch reason { return refusals.refuse(reason) }
  my_table.make(:seat(eye))
}

pub view MeasureField(piece: Piece, measure: Measure) {
  <NumberField
    label={measure.label}
    number={piece.reading(measure)}
    step={measure.step}
    on.enter={take_measure(measure, value)}
  />
}

fn take_measure(measure: Measure, typed: F64) {
  piece = picking.piece else return
  altered = piece.with_typed(measure, typed) catch reason { return refusals.refuse(reason) }
  picking.alter(altered)
}

// It has no least or greatest value, since the table gives its own reasons for refusing one.
view NumberField(label: Str, number: F64, step: F64 = 0.5, on.enter: F64) {
  <label>
    {label}
    <input type="number" step={step} value={number} on.change={on.enter(value)}/>
  </label>
}

// A number is lost if its field goes before the focus does. So call this before taking a field away
// by anything that may not have moved the focus.
pub fn finish() {
  leave_field()
  await next_draw()
}

fn leave_field() {
  if document.active_element is some(field) and field.matches("[type=number]") { field.blur() }
}

// A page that's out of sight may be closed or reloaded, or have its table changed by another tab.
task finish_when_hidden { document.on_visibilitychange(_ => leave_field()) }
