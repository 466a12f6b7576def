// Why a change to My Table was refused. A reason is kept until the next press or key, and is shown
// in the notice above the fields, or else at the foot of the window.
import browser
import page
import ./dialogs
import ./dragging
import ./game
import ./laying/pieces { Refusal }

// One press can ask for two changes, since it also leaves the field that was being typed in.
var refused: List<Refusal> = []

// Those, and why the change that's being dragged won't be made.
live reasons = with_reason(@refused, dragging.piece?.fault())

pub fn refuse(reason: Refusal) {
  dragging.stop()
  @refused = with_reason(@refused, reason)
}

fn with_reason(given: [Refusal], another: Refusal?) -> List<Refusal> {
  if another is some(reason) and not given.has(reason) { given + [reason] } else { given }
}

// These hear of the next thing that's done before any control does, or any field is left.
task put_away_refusals {
  window.on_pointerdown(_ => @refused = [], capture: true)
  window.on_keydown(event => if not event.repeat { @refused = [] }, capture: true)
  window.on_input(_ => @refused = [], capture: true)
}

var is_notice_in_view = true

live is_in_notice = game.phase == :arranging and dialogs.current is none and @is_notice_in_view

pub view Notice() {
  task watch {
    run while not @reasons.is_empty()

    await page.watch_rect("#notice", found => {
      box = found else return
      @is_notice_in_view = box.y > -1.0 and box.y + box.height < F64(Window.size().1) + 1.0
    })
  }

  <div class="notice" id="notice" tabindex="-1">
    <p class="muted">
      "Where pieces overlap, the later one fills the space. Wood always stops the glint."
    </p>
    if @is_in_notice and not @reasons.is_empty() { <div class="reasons"><Reasons/></div> }
  </div>
}

pub view FloatingRefusals() {
  if not @is_in_notice and not @reasons.is_empty() {
    <div class="anchor">
      <div class="reasons" popover="manual" on.mount={Window.show_above_modals(element)}>
        <Reasons/>
      </div>
    </div>
  }
}

view Reasons() {
  for refusal in @reasons {
    <p class="refusal" role="alert">{refusal.reason}</p>
  }
}
