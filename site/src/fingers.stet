// A browser sends no click for a tap that overlaps another finger, such as one that's steering. So
// this sends it instead, for every button.
import browser
import ./typing
import ./vector { Vector, at }

// A finger that slides more pixels than this isn't tapping.
const most_slide = 24.0

data Press { button: HTMLElement, pixels: Vector }

// These are since the screen was last free of fingers.
var presses = Map<Int, Press>()
var is_crowded = false

// It listens on the way down, since an event may not come back up out of a dialog.
task listen {
  window.on_pointerdown(event => put_down(event), capture: true)
  window.on_pointerup(event => lift(event), capture: true)

  // A browser that would have sent its own click mustn't send it as well.
  window.on_touchend(
    event => if @is_crowded and event.cancelable { event.prevent_default() },
    capture: true,
  )
}

// That's from the window's top left corner.
fn pixels_of(event: browser.PointerEvent) -> Vector { at(event.client_x, event.client_y) }

fn put_down(event: browser.PointerEvent) {
  if event.pointer_type != "touch" { return }
  @is_crowded = not event.is_primary
  if event.is_primary { @presses = Map() }
  button = event.target_element?.closest("button") else return
  @presses[event.pointer_id] = Press { button, pixels: pixels_of(event) }
}

fn lift(event: browser.PointerEvent) {
  press = @presses.swap_remove(event.pointer_id) else return
  if @is_crowded and press.pixels.distance_to(pixels_of(event)) <= most_slide {
    click(press.button)
  }
}

action click(button: HTMLElement) {
  queue if running

  await typing.finish()
  await button.click()
}
