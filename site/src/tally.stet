// Keeps count of the aims that reach the eye at the laid table on show.
import worker
import ./game
import ./laying/arrangement { Arrangement }
import ./laying/survey { HalfDegrees }

data Tally { arranged: Arrangement, winning: List<HalfDegrees> }

var latest: Tally? = none

// This is none until they've been counted for that very table.
pub live winning_aims: List<HalfDegrees>? = if @latest is some(latest)
    and game.table is :laid(arranged)
    and arranged == latest.arranged {
  latest.winning
} else {
  none
}

// It takes longer than a frame, so it's done on another core. A count isn't stopped when the table
// changes, since its worker would go too.
task count {
  run while game.table is :laid(_) and @winning_aims is none

  while game.table is :laid(arranged) and @winning_aims is none {
    layout = arranged.layout()
    winning = await worker.run(() => survey.winning_aims(layout)) else survey.winning_aims(layout)
    @latest = Tally { arranged, winning }
  }
}
