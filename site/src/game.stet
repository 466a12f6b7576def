// The state of play: the table, the aim and the ride.
import storage
import ./dragging
import ./forecast { Forecast }
import ./hints { Advice }
import ./illusion { Illusion }
import ./laying/survey
import ./layouts { Layout }
import ./levels { Level }
import ./my_table
import ./ride { Ride, Steering, Waypoint }
import ./seats { Seat, Table }
import ./stars { Progress }
import ./tally

const old_trails_kept = 3

pub type Phase = arranging | aiming | riding | paused | ended

live saved = storage.slot("stars", Progress {})
pub live progress = @saved.value

pub live usual_seat = Seat.cafe(@progress.first_unfinished() else Level.tap_water)
pub var seat = @usual_seat

pub live table: Table = match @seat {
  :cafe(level) => :cafe(level)
  :mine => :laid(my_table.on_show)
  :shared(arranged) => :laid(arranged)
}

pub live layout: Layout = @table.layout()

// This is a bearing, in degrees.
pub var aim = @layout.first_aim
var launched: Ride? = none
var is_paused = false
var is_arranging = false
var asked_hint: Advice? = none

// A launch puts the hint away, until it's asked for again or there's another aim to take.
var is_hint_put_away = false

// The latest tries at this table stay in the picture, to aim the next one by.
pub var old_trails: List<List<Waypoint>> = []

// Before the launch, this is a glint that's waiting on the straw.
pub live glint: Ride = @launched else @layout.launch(@aim)

pub live phase: Phase = if @is_arranging {
  :arranging
} else if @launched is none {
  :aiming
} else if @glint.ending is not none {
  :ended
} else if @is_paused {
  :paused
} else {
  :riding
}

pub live hint: Advice? = if @is_hint_put_away { none } else { @asked_hint }
pub live apparent_straw: Illusion? = illusion.of(@glint, @layout.scene)
pub live way_ahead: Forecast = forecast.of(@glint, @layout.scene)

// The aim is kept to half degrees, so that a good one can be found again.
pub fn set_aim(bearing: F64) {
  if @phase != :aiming { return }
  rounded = (bearing * 2.0).round() / 2.0
  @aim = if rounded.abs() <= 180.0 { rounded } else { rounded - 360.0.copysign(rounded) }
}

// Does what the main button says.
pub fn proceed() {
  match @phase {
    :arranging => stop_arranging()
    :aiming => {
      @launched = @layout.launch(@aim)
      @is_hint_put_away = true
    }
    :riding => pause()
    :paused => @is_paused = false
    :ended => aim_again()
  }
}

pub fn pause() {
  if @phase == :riding { @is_paused = true }
}

pub fn show_hint() {
  found = match @table {
    :cafe(level) => some(hints.hint_for(level, @progress))

    // A hint shows at once, so it can't wait for a count that's under way.
    :laid(_) => hints.hint_among(tally.winning_aims else survey.winning_aims(@layout))
  }

  @asked_hint = if found is some(range) { :aim_within(range) } else { :no_way }
  @is_hint_put_away = false
}

// Gives up the ride from that moment on, and waits there.
pub fn take_up_at(seconds: F64) {
  keep_trail()
  @launched = @glint.taken_up_at(seconds)
  @is_hint_put_away = true
  @is_paused = true
}

fn keep_trail() {
  @old_trails.push(@glint.trail())
  if @old_trails.size > old_trails_kept { _ = @old_trails.remove(0) }
}

pub fn aim_again() {
  if @launched is not none { keep_trail() }
  @launched = none
  @is_hint_put_away = false
  @is_paused = false
}

// Nothing that was found out at one table is left to mislead at another.
pub fn put_away_rides() {
  aim_again()
  @asked_hint = none
  @old_trails = []
}

pub fn arrange() {
  if @seat != :mine { return }
  put_away_rides()
  @is_arranging = true
}

fn stop_arranging() {
  dragging.stop()
  @is_arranging = false
}

pub fn sit_at(chosen: Seat) {
  stop_arranging()
  put_away_rides()
  @seat = chosen
  @aim = @layout.first_aim
}

pub fn advance(seconds: F64, steering: Steering) {
  scene = @layout.scene
  if edit @launched is some(flying) { flying.advance(scene, seconds, steering) }
  if not @glint.is_seen() { return }
  if @table is :cafe(level) { award_stars(level) }

  // A hint stays up through any number of misses, but now it has done its job.
  @asked_hint = none
}

fn award_stars(level: Level) {
  won = stars.won_by(@glint, level)
  @saved.change(it => {
    for star in won { it.add(level, star) }
  })
}
