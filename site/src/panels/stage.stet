// The picture that the game is played in.
import ../dragging
import ../game
import ../picking
import ../picture/beam
import ../picture/guides { Guides }
import ../picture/paths
import ../picture/phantom { Phantom }
import ../picture/still_life { StillLife }
import ../pilot
import ../playback
import ../typing
import ../vector { Vector, at }
import ../viewpoint

// How far across and down the picture it is, from 0 to 1 each way.
fn shares_of(event: PointerEvent) -> Vector { at(event.x / event.width, event.y / event.height) }

fn place_in_room(event: PointerEvent) -> Vector { viewpoint.current.place_at(shares_of(event)) }

fn press(event: PointerEvent) {
  if game.phase == :arranging {
    // A finger leaves the focus where it is until it's lifted.
    await typing.finish()
    dragging.grab(event.id, place_in_room(event))
  } else {
    pilot.press_at(event.id, shares_of(event))
  }
}

pub view Stage() {
  live illusion = if playback.is_rewound { none } else { game.apparent_straw }

  <svg
    class="stage"
    id="picture"
    viewBox="{paths.pair(viewpoint.current.corner())} {paths.pair(viewpoint.current.size())}"
    role="img"
    aria-label="The cafe table"
    class.arranging={game.phase == :arranging}
    on.pointerdown={if event.button == 0 { await press(event) }}
    on.pointermove={
      pilot.drag_to(event.id, shares_of(event))
      dragging.move_to(event.id, place_in_room(event))
    }
    on.pointerup={
      pilot.lift(event.id)
      dragging.drop(event.id)
    }
    on.pointercancel={
      pilot.lift(event.id)
      dragging.cancel(event.id)
    }
  >
    <StillLife id="stage" table={game.table} illusion={@illusion}/>
    if game.phase != :ended {
      for i, trail in game.old_trails key i { <beam.OldTrail trail={trail}/> }
    }
    if game.hint is some(:aim_within(hint)) {
      <beam.HintFan hint={hint} source={game.layout.straw.source}/>
    }
    if game.phase == :arranging {
      <Guides picked={dragging.piece else picking.piece}/>
    }
    <beam.Trail trail={playback.trail}/>
    if game.phase is not (:ended | :arranging) { <beam.Forecast trail={game.way_ahead.trail}/> }
    for i, meeting in game.glint.log.meetings[..playback.boundaries_met] key i {
      <beam.Splash meeting={meeting}/>
    }
    if @illusion is some(illusion) {
      <Phantom illusion={illusion} ride={game.glint} layout={game.layout}/>
    }
    <beam.Glint place={playback.glint.place}/>
  </svg>
}
