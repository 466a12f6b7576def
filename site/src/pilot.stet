// Turns keys and pointers into aiming and steering, and keeps the ride going.
import ./frames { Frames }
import ./game
import ./ride { Steering }
import ./vector { Vector }
import ./viewpoint

// The glint mostly flies to the right, so up is its left and down is its right.
table turn_of(key: Str) -> F64? {
  "ArrowLeft" or "ArrowUp"    => -1.0
  "ArrowRight" or "ArrowDown" => 1.0
  else                        => none
}

var held_keys = Set<Text>()

// A finger, pen or mouse that's down on a steering button, or on the picture. `shares` is how far
// across and down that it is, from 0 to 1 each way.
data ButtonPress { pointer: Int, turn: F64 }
data PicturePress { pointer: Int, shares: Vector }

// The latest in each list leads, and when it's lifted the one before takes over again.
var on_buttons: List<ButtonPress> = []
var on_picture: List<PicturePress> = []

pub live steering: Steering = if @on_picture.last() is some(press) {
  place = viewpoint.current.place_at(press.shares)

  // The turn eases off as the glint lines up, so that it doesn't wobble.
  (game.glint.ray.heading.cross(place - game.glint.ray.origin) / 4.0).clamp(-1.0, 1.0)
} else {
  ((@on_buttons.last()?.turn else 0.0) + keys_turn()).clamp(-1.0, 1.0)
}

fn keys_turn() -> F64 {
  var total = 0.0
  for key in @held_keys { total += turn_of(key) else 0.0 }
  total
}

pub fn hold_button(pointer: Int, turn: F64) {
  lift(pointer)
  @on_buttons.push(ButtonPress { pointer, turn })
}

pub fn release_key(key: Str) { _ = @held_keys.swap_remove(key) }

pub fn press_key(event: KeyEvent) {
  turn = turn_of(event.key) else return
  if event.alt or event.ctrl or event.meta or game.phase == :arranging { return }

  // After a ride the keys scroll the page again, but not one that's still down from steering.
  if game.phase == :ended and not @held_keys.has(event.key) { return }
  event.prevent_default()
  @held_keys.add(event.key)
  game.set_aim(game.aim + turn * if event.shift { 5.0 } else { 0.5 })
}

pub fn press_at(pointer: Int, shares: Vector) {
  lift(pointer)
  @on_picture.push(PicturePress { pointer, shares })
  aim_at(shares)
}

pub fn drag_to(pointer: Int, shares: Vector) {
  position = @on_picture.find_where(press => press.pointer == pointer) else return
  @on_picture[position].shares = shares
  if position == @on_picture.size - 1 { aim_at(shares) }
}

fn aim_at(shares: Vector) {
  game.set_aim((viewpoint.current.place_at(shares) - game.layout.straw.source).bearing())
}

pub fn lift(pointer: Int) {
  @on_buttons.retain(press => press.pointer != pointer)
  @on_picture.retain(press => press.pointer != pointer)
}

pub fn let_go() {
  @held_keys = Set()
  @on_buttons = []
  @on_picture = []
}

task fly {
  run while game.phase == :riding

  var frames = Frames()
  loop {
    now = await Window.next_frame()
    game.advance(frames.seconds_at(now), @steering)
  }
}

// A key that's let go in another window is never reported.
task let_go_on_blur {
  loop {
    await Window.wait_for(["blur"])
    let_go()
  }
}

// The steering buttons go when a ride ends, so one that was down never hears that it's let go.
task let_go_between_rides {
  run while game.phase is :aiming | :ended

  @on_buttons = []
}
