// The straw as the guest believes it to be, and the line that they look along.
import ../callout
import ../illusion { Illusion }
import ../piece
import ../ride { Ride }
import ../scene
import ../tableware { Straw }
import ../vector { at }
import ./paths
import ./still_life { Striped }

pub view Phantom(illusion: Illusion, ride: Ride, straw: Straw) {
  live broken_off = piece.of(illusion, ride, straw)
  live course = paths.line([@broken_off.foot, @broken_off.top])
  live label = callout.of(illusion)

  <g class="illusion">
    <path class="sight" d={paths.line([illusion.sight.origin, illusion.place])}/>
    <g class="phantom">
      <path class="aura" d={@course} stroke-width={2.0 * piece.half_width}/>
      <Striped course={@course}/>
      <circle r="7" transform={paths.moved_to(@broken_off.place)}/>
    </g>
    <path class="leader" d={paths.line([@broken_off.place, @label.anchor])}/>
    <g class="label" transform={paths.moved_to(@label.center)}>
      <rect x="-88" y="-16" width="176" height="32" rx="16"/>
      <text y="6">"Seems to be here"</text>
    </g>
  </g>
}
