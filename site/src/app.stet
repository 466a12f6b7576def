// A game in which the player rides a glint of light from a drinking straw to someone's eye.
import ./levels { Level }
import ./picture/room { Paints }
import ./picture/still_life { StillLife }
import ./scene

view Page() {
  <main class="dark">
    <Paints/>
    <h1>"Riding the Bent Light"</h1>
    <svg viewBox="0 0 {scene.width} {scene.height}" role="img" aria-label="The cafe table">
      <StillLife layout={Level.tap_water.layout()}/>
    </svg>
  </main>
}
