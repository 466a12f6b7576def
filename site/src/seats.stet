// Where the player can sit, and the two kinds of table that they can find there.
import ./laying/arrangement { Arrangement }
import ./layouts { Layout }
import ./levels { Guest, Level }

pub type Seat = cafe(Level) | mine | shared(Arrangement)

pub fn Seat.title(self) -> Str {
  match self {
    :cafe(level) => level.title
    :mine => "My Table"
    :shared(_) => "A Shared Table"
  }
}

// My Table and a shared one play and are drawn alike. Only the seat says whose it is.
pub type Table = cafe(Level) | laid(Arrangement)

pub fn Table.layout(self) -> Layout {
  match self {
    :cafe(level) => level.layout()
    :laid(arranged) => arranged.layout()
  }
}

pub fn Table.guest(self) -> Guest {
  match self {
    :cafe(level) => level.guest
    :laid(_) => Level.tap_water.guest
  }
}
