// A dialog with the link to the laid table.
import browser
import widgets/dialog
import ../sharing

pub view Share(on.close) {
  <dialog.Dialog class="share" aria-label="Share this table" on.close={on.close()}>
    <header>
      <h2>"Share this table"</h2>
      <button class="ghost" on.click={on.close()}>"Close"</button>
    </header>
    <input
      readonly
      autofocus
      aria-label="Link"
      value={sharing.shared_link}
      on.mount={element.select()}
    />
    <p role="status">
      match sharing.is_copied {
        some(true) => "The link is copied. It holds the whole table."
        some(false) => "This browser wouldn't copy the link, so copy it from here."
        none => {}
      }
    </p>
  </dialog.Dialog>
}
