// The bar under the picture, whose controls change with the phase of play.
import icons { Icon }
import ../commands
import ../framing
import ../game { Phase }
import ../keyboard
import ../laying/arrangement
import ../levels { Level }
import ../my_table
import ../pilot
import ../playback
import ./arrange_or_keep

table next_step(phase: Phase) -> Str {
  :arranging => "Done"
  :aiming    => "Launch"
  :riding    => "Pause"
  :paused    => "Resume"
  :ended     => "Aim again"
}

pub view Controls() {
  <div class="controls">
    match game.phase {
      :arranging => <Revisions/>
      :aiming => {
        <div class="instruments"><Aiming/></div>
        <HintButton/>
      }
      :riding | :paused => {
        <div class="instruments"><Steering/></div>
        <button on.click={commands.run(:aim_again)}>"Aim again"</button>
      }
      :ended => {
        <div class="instruments"><Playback/></div>
        <button
          class="ride-on"
          class.unavailable={not playback.is_rewound}
          on.click={commands.run(:ride_on)}
        >
          "Ride from here"
        </button>
        if not game.glint.is_seen() { <HintButton/> }
      }
    }
    <button
      id="proceed"
      class.primary={not game.glint.is_seen()}
      on.click={game.proceed()}
      // A Space that was already down when the focus came here has done its job.
      on.keydown.space={if event.repeat { event.prevent_default() }}
    >
      {next_step(game.phase)}
    </button>
    if game.glint.is_seen() and game.table is :cafe(level) { <MoveOn level={level}/> }
    <arrange_or_keep.InControls/>
  </div>
}

view HintButton() {
  <button on.click={commands.run(:hint)}><Icon name={icons.lightbulb}/>"Hint"</button>
}

view MoveOn(level: Level) {
  if level.next() is none {
    <button class="primary" on.click={commands.run(:tables)}>"See your stars"</button>
  } else {
    <button class="primary" on.click={commands.run(:next_table)}>"Next table"</button>
  }
}

view Revisions() {
  <button disabled={not my_table.can_undo} on.click={my_table.undo_change()}>
    <Icon name={icons.undo_2}/>"Undo"
  </button>
  <button class="clear" on.click={my_table.make(:lay(arrangement.start()))}>
    <Icon name={icons.eraser}/>"Clear"
  </button>
}

view Aiming() {
  <span aria-hidden="true">"Aim"</span>
  <button class="icon" aria-label="Aim anticlockwise" on.click={game.set_aim(game.aim - 0.5)}>
    <Icon name={icons.rotate_ccw}/>
  </button>
  <input
    type="range"
    aria-label="Aim"
    min="-180"
    max="180"
    step="0.5"
    value={game.aim}
    on.input={game.set_aim(value)}
    on.keydown.space={
      keyboard.press_space(event)
      framing.focus_main_button()
    }
  />
  <button class="icon" aria-label="Aim clockwise" on.click={game.set_aim(game.aim + 0.5)}>
    <Icon name={icons.rotate_cw}/>
  </button>
  <output class="aim">"{game.aim.to_fixed(1)}°"</output>
}

view Playback() {
  <button class="replay" on.click={playback.play_or_pause()}>
    <Icon name={if playback.is_playing { icons.pause } else { icons.play }}/>
    if playback.is_playing { "Stop" } else { "Replay" }
  </button>
  <input
    type="range"
    aria-label="Moment of the replay"
    min="0"
    max={game.glint.seconds}
    step="any"
    value={playback.seconds}
    on.input={playback.slide_to(value)}
  />
  <span class="clock">"{playback.seconds.to_fixed(1)} s"</span>
}

view Steering() {
  <SteerButton label="Steer left" turn={-1.0}><Icon name={icons.corner_up_left}/></SteerButton>
  <SteerButton label="Steer right" turn={1.0}><Icon name={icons.corner_up_right}/></SteerButton>
  <span class="steered">"Steered {game.glint.degrees_steered.to_fixed(1)}°"</span>
}

// It steers for as long as it's held. Listening to moves keeps the pointer until it's lifted.
view SteerButton(label: Str, turn: F64, children: view()) {
  <button
    class="steer"
    tabindex="-1"
    aria-label={label}
    aria-pressed={pilot.steering * turn > 0.0}
    on.mousedown.prevent={}
    on.pointerdown={if event.button == 0 { pilot.hold_button(event.id, turn) }}
    on.pointermove={}
    on.pointerup={pilot.lift(event.id)}
    on.pointercancel={pilot.lift(event.id)}
  >
    children()
  </button>
}
