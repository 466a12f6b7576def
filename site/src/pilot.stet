// Turns keys and pointers into aiming and steering, and keeps the ride going.
import ./frames { Frames }
import ./game
import ./ride { Steering }
import ./vector { Vector }
import ./viewpoint

// The glint mostly flies to the right, so up is its left and down is its right.
table turn_of(key: Str) -> F64? {
  "ArrowLeft" or "ArrowUp"    => -1.0
  "ArrowRight" or "ArrowDown" => 1.0
  else                        => none
}

var held_keys = Set<Text>()

// The way that the steering button that's down turns, or 0 if neither is.
var button_turn = 0.0

// The spot on the picture that's being pressed, from 0 to 1 each way.
var pointer: Vector? = none

pub live steering: Steering = if @pointer is some(spot) {
  place = viewpoint.current.place_at(spot)

  // The turn eases off as the glint lines up, so that it doesn't wobble.
  (game.glint.ray.heading.cross(place - game.glint.ray.origin) / 4.0).clamp(-1.0, 1.0)
} else {
  (@button_turn + keys_turn()).clamp(-1.0, 1.0)
}

fn keys_turn() -> F64 {
  var total = 0.0
  for key in @held_keys { total += turn_of(key) else 0.0 }
  total
}

pub fn hold_button(turn: F64) { @button_turn = turn }

pub fn release_button(turn: F64) {
  if @button_turn == turn { @button_turn = 0.0 }
}

pub fn release_key(key: Str) { _ = @held_keys.swap_remove(key) }

pub fn press_key(event: KeyEvent) {
  turn = turn_of(event.key) else return
  if event.alt or event.ctrl or event.meta { return }

  // After a ride the keys scroll the page again, but not one that's still down from steering.
  if game.phase == :ended and not @held_keys.has(event.key) { return }
  event.prevent_default()
  @held_keys.add(event.key)
  game.set_aim(game.aim + turn * if event.shift { 5.0 } else { 0.5 })
}

pub fn press_at(spot: Vector) {
  @pointer = spot
  game.set_aim((viewpoint.current.place_at(spot) - game.layout.straw.source).bearing())
}

pub fn drag_to(spot: Vector) {
  if @pointer is not none { press_at(spot) }
}

pub fn lift() { @pointer = none }

pub fn let_go() {
  @held_keys = Set()
  @button_turn = 0.0
  lift()
}

task fly {
  run while game.phase == :riding

  var frames = Frames()
  loop {
    now = await Window.next_frame()
    game.advance(frames.seconds_at(now), @steering)
  }
}

// A key that's let go in another window is never reported.
task let_go_on_blur {
  loop {
    await Window.wait_for(["blur"])
    let_go()
  }
}

// The steering buttons go when a ride ends, so one that was down never hears that it's let go.
task let_go_between_rides {
  run while game.phase == :aiming

  @button_turn = 0.0
}
