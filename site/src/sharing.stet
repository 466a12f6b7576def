// Gives a laid table's link, and opens the table in the page's own address.
import browser
import router
import ./commands
import ./framing
import ./game
import ./laying/link
import ./my_table
import ./typing

// What Share last gave, and whether the browser copied it. That's none until it has said.
pub var shared_link = ""
pub var is_copied: Bool? = none

pub var is_link_refused = false

pub action copy_link() {
  restart if running

  :laid(arranged) = game.table else return
  @shared_link = "{window.origin}{router.url.cut('#').0}#{link.write(arranged)}"
  @is_copied = none
  @is_copied = await Clipboard.write(@shared_link)
}

pub fn keep() {
  :shared(arranged) = game.seat else return
  my_table.make(:lay(arranged))
  commands.sit_down(:mine)
}

// A link that's pasted into an open page changes only the fragment, and so does Back.
task open_link {
  restart on router.fragment()

  // The router first puts back the scroll that the address had, which would undo the table's.
  await sleep(0s)
  fragment = router.fragment()
  await typing.finish()
  if link.read(fragment) is some(arranged) {
    commands.sit_down(:shared(arranged))
    @is_link_refused = false
  } else if link.is_meant(fragment) {
    commands.sit_down(game.usual_seat)
    @is_link_refused = true
    framing.show_refused_link()
  } else if game.seat is :shared(_) {
    commands.sit_down(game.usual_seat)
  }
}

// Once a link's table is left, a reload doesn't go back to it, and the link can be opened again.
pub fn leave_link() {
  @is_link_refused = false
  if link.is_meant(router.fragment()) { router.replace("/") }
}
