// Which moment of the ride is on show. That's the latest, unless a finished ride is being replayed.
import ./frames { Frames }
import ./game
import ./replay
import ./ride { Waypoint }

var cursor: F64? = none
pub var is_playing = false

pub live is_rewound = @cursor is not none and game.phase == :ended
pub live seconds = if @cursor is some(cursor) and @is_rewound { cursor } else { game.glint.seconds }
pub live trail = replay.trail_until(game.glint.trail(), @seconds)
pub live glint: Waypoint = @trail[@trail.size - 1]
pub live rows = replay.rows(game.glint.log)

// How many boundaries had been met by this moment, which is also the number of the latest.
pub live boundaries_met = @rows.count(row => row.seconds <= @seconds)

// The reflections that counted toward being trapped, at this moment.
pub live trap_count = game.glint.log.up_to(@boundaries_met).reflections_since_air()

// It reads 10 just when the glint on show is trapped.
tested claim (@trap_count == 10) == (game.glint.ending == :trapped and not @is_rewound)

// Nothing is lost between the log and the list, and a moment hides only what's still to come.
tested claim @rows == replay.rows(game.glint.log)
tested claim @is_rewound or @boundaries_met == game.glint.log.meetings.size

pub fn seek(seconds: F64) {
  // The replay shows the very moment that was asked for.
  tested claim if game.phase == :ended { @seconds == min(seconds, game.glint.seconds) }

  if game.phase != :ended { return }
  @is_playing = false
  move_to(seconds)
}

// A slider rounds its end, so it's enough to come close.
pub fn slide_to(seconds: F64) {
  seek(if seconds < game.glint.seconds - 1e-3 { seconds } else { game.glint.seconds })
}

pub fn play_or_pause() {
  if game.phase != :ended { return }
  if not @is_rewound { @cursor = 0.0 }
  @is_playing = not @is_playing
}

fn move_to(seconds: F64) {
  @cursor = if seconds < game.glint.seconds { seconds } else { none }
}

task play {
  run while @is_playing

  var frames = Frames()
  while @is_rewound {
    now = await Window.next_frame()
    move_to(@seconds + frames.seconds_at(now))
  }

  @is_playing = false
}

task forget_old_ride {
  run while game.phase != :ended

  @cursor = none
  @is_playing = false
}
