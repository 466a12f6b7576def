// A game in which the player rides a glint of light from a drinking straw to someone's eye.
import widgets/tooltips
import ./chimes
import ./dialogs
import ./fingers
import ./game
import ./keyboard
import ./panels/arranger { Arranger }
import ./panels/boundaries { Boundaries }
import ./panels/caption { Caption }
import ./panels/controls { Controls }
import ./panels/count { Count }
import ./panels/goals { Goals }
import ./panels/heading { Heading }
import ./panels/help { Help }
import ./panels/loupe { Loupe }
import ./panels/masthead { Masthead }
import ./panels/share { Share }
import ./panels/stage { Stage }
import ./panels/tables { Tables }
import ./panels/trap_warning { TrapWarning }
import ./picture/room { Paints }
import ./pilot
import ./refusals { FloatingRefusals }
import ./scene
import ./speaker { Speaker, WebAudio }

with Speaker = WebAudio {}

// Every note goes through the one function that keeps quiet while the sound is off.
claim never uses Speaker.play except [chimes.ring]

view Page() {
  <div
    class="cafe dark"
    style.--picture-ratio="{scene.width} / {scene.height}"
    on.pointerdown={keyboard.note_click()}
    on.keydown={keyboard.press_key(event)}
    on.keyup={pilot.release_key(event.key)}
  >
    <Paints/>
    <Masthead/>
    <main>
      <Heading/>
      <div class="panel play">
        <Stage/>
        <TrapWarning/>
        <Caption/>
        <Controls/>
      </div>
      match game.table {
        :cafe(level) => <Goals level={level}/>
        :laid(_) => <Count/>
      }
    </main>
    <aside>
      if game.phase == :arranging {
        <Arranger/>
      } else {
        <Loupe/>
        <Boundaries/>
      }
    </aside>
    match dialogs.current {
      some(:tables) => <Tables on.close={dialogs.close()}/>
      some(:help) => <Help on.close={dialogs.close()}/>
      some(:share) => <Share on.close={dialogs.close()}/>
      none => {}
    }
    <FloatingRefusals/>
    <tooltips.Tooltips/>
  </div>
}
