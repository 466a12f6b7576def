// The state of play: the table, the aim and the ride.
import storage
import ./forecast { Forecast }
import ./hints { Hint }
import ./illusion { Illusion }
import ./levels { Level }
import ./ride { Ride, Steering, Waypoint }
import ./stars { Progress }

const old_trails_kept = 3

pub type Phase = aiming | riding | paused | ended

live saved = storage.slot("stars", Progress {})
pub live progress = @saved.value

pub var level = @progress.first_unfinished() else Level.tap_water
pub var aim = @level.layout().first_aim
var launched: Ride? = none
var is_paused = false
var asked_hint: Hint? = none

// A launch puts the hint away, until it's asked for again or there's another aim to take.
var is_hint_put_away = false

// The latest tries at this table stay in the picture, to aim the next one by.
pub var old_trails: List<List<Waypoint>> = []

pub live layout = @level.layout()

// Before the launch, this is a glint that's waiting on the straw.
pub live glint: Ride = @launched else @layout.launch(@aim)

pub live phase: Phase = if @launched is none {
  :aiming
} else if @glint.ending is not none {
  :ended
} else if @is_paused {
  :paused
} else {
  :riding
}

pub live hint: Hint? = if @is_hint_put_away { none } else { @asked_hint }
pub live apparent_straw: Illusion? = illusion.of(@glint, @layout.scene)
pub live way_ahead: Forecast = forecast.of(@glint, @layout.scene)

// The aim is kept to half degrees, so that a good one can be found again.
pub fn set_aim(bearing: F64) {
  if @phase != :aiming { return }
  rounded = (bearing * 2.0).round() / 2.0
  @aim = if rounded.abs() <= 180.0 { rounded } else { rounded - 360.0.copysign(rounded) }
}

// Does what the main button says.
pub fn proceed() {
  match @phase {
    :aiming => {
      @launched = @layout.launch(@aim)
      @is_hint_put_away = true
    }
    :riding => pause()
    :paused => @is_paused = false
    :ended => aim_again()
  }
}

pub fn pause() {
  if @phase == :riding { @is_paused = true }
}

pub fn show_hint() {
  @asked_hint = hints.hint_for(@level, @progress)
  @is_hint_put_away = false
}

pub fn aim_again() {
  if @phase != :aiming { @old_trails.push(@glint.trail()) }
  if @old_trails.size > old_trails_kept { _ = @old_trails.remove(0) }
  @launched = none
  @is_hint_put_away = false
  @is_paused = false
}

pub fn sit_at(chosen: Level) {
  aim_again()
  @level = chosen
  @asked_hint = none
  @old_trails = []
  @aim = chosen.layout().first_aim
}

pub fn advance(seconds: F64, steering: Steering) {
  if edit @launched is some(flying) { flying.advance(@layout.scene, seconds, steering) }
  if @glint.is_seen() { award_stars() }
}

fn award_stars() {
  (played, won) = (@level, stars.won_by(@glint, @level))
  @saved.change(it => {
    for star in won { it.add(played, star) }
  })

  // A hint stays up through any number of misses, but now it has done its job.
  @asked_hint = none
}
