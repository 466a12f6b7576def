// Where the player can sit: at one of the cafe's tables, or at one that's laid by hand.
import ./laying/arrangement { Arrangement }
import ./levels { Guest, Level }

pub type Seat = cafe(Level) | mine | shared(Arrangement)

pub fn Seat.title(self) -> Str {
  match self {
    :cafe(level) => level.title
    :mine => "My Table"
    :shared(_) => "A Shared Table"
  }
}

pub fn Seat.brief(self) -> Str {
  match self {
    :cafe(level) => levels.brief(level)
    :mine => "Lay it as you like."
    :shared(_) => "Keep replaces My Table."
  }
}

pub fn Seat.guest(self) -> Guest {
  if self is :cafe(level) { level.guest } else { Level.tap_water.guest }
}
