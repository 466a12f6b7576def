// What the player can ask for. An Order has a key as well as a button.
import widgets/shortcuts
import ./chimes
import ./dialogs
import ./framing
import ./game
import ./pilot
import ./playback
import ./seats { Seat }
import ./sharing
import ./viewpoint

pub table Order | label: Str             | keys: shortcuts.Keys {
  aim_again     | "Aim again"            | "a"
  hint          | "Show a hint"          | "h"
  replay        | "Replay the ride"      | "r"
  ride_on       | "Ride from here"       | "g"
  next_table    | "Go to the next table" | "n"
  tables        | "Choose a table"       | "t"
  follow        | "Follow the glint"     | "f"
  sound         | "Sound"                | "s"
  help          | "How to play"          | "?"
}

pub fn run(order: Order) {
  // These would take the focus away from the pieces.
  if game.phase == :arranging and order is :aim_again | :hint { return }
  match order {
    :aim_again => {
      game.aim_again()
      framing.focus_main_button()
    }
    :hint => {
      game.show_hint()
      framing.focus_main_button()
    }
    :next_table => {
      :cafe(level) = game.table else return
      sit_down(:cafe(level.next() else return))
    }
    :replay => playback.play_or_pause()
    :ride_on => {
      if not playback.is_rewound or dialogs.current is not none { return }
      game.take_up_at(playback.seconds)
      framing.focus_main_button()
    }
    :follow => viewpoint.toggle_following()
    :sound => chimes.toggle()
    :tables => dialogs.open(:tables)
    :help => dialogs.open(:help)
  }
}

pub fn arrange() {
  pilot.let_go()
  game.arrange()
  framing.focus_notice()
  framing.show_picture()
}

// Goes to that table from wherever the player is, even from a dialog.
pub fn sit_down(seat: Seat) {
  game.sit_at(seat)
  if seat is not :shared(_) { sharing.leave_link() }
  dialogs.close()
  framing.focus_main_button()
  framing.show_picture()
}

pub fn share() {
  sharing.copy_link()
  dialogs.open(:share)
}
