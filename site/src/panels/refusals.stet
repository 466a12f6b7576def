// Says why a change to My Table was refused: above its fields, or else at the foot of the window.
import page
import ../dialogs
import ../game
import ../my_table

var is_notice_in_view = true

live is_in_notice = game.phase == :arranging and dialogs.current is none and @is_notice_in_view

pub view Notice() {
  task watch {
    run while not my_table.refusals.is_empty()

    await page.watch_rect("#notice", found => {
      box = found else return
      @is_notice_in_view = box.y > -1.0 and box.y + box.height < F64(Window.size().1) + 1.0
    })
  }

  <div class="notice" id="notice" tabindex="-1">
    <p class="muted">
      "Where pieces overlap, the later one fills the space. Wood always stops the glint."
    </p>
    if @is_in_notice and not my_table.refusals.is_empty() { <div class="reasons"><Reasons/></div> }
  </div>
}

pub view FloatingRefusals() {
  if not @is_in_notice and not my_table.refusals.is_empty() {
    <div class="anchor">
      <div class="reasons" popover="manual" on.mount={Window.show_above_modals(element)}>
        <Reasons/>
      </div>
    </div>
  }
}

view Reasons() {
  for refusal in my_table.refusals {
    <p class="refusal" role="alert">{refusal.reason}</p>
  }
}
