// The straw as the guest believes it to be, and the line that they look along.
import ../illusion { Illusion }
import ../piece
import ../ride { Ride }
import ../scene
import ../tableware { Straw }
import ../vector { at }
import ./paths
import ./still_life { Striped }

pub view Phantom(illusion: Illusion, ride: Ride, straw: Straw) {
  live broken_off = piece.of(illusion, ride, straw)
  live course = paths.line([@broken_off.foot, @broken_off.top])

  // The label goes to one side of the straw, and stays inside the picture.
  live label_place = at(
    min(illusion.place.x + 170.0, scene.width - 100.0),
    min(illusion.place.y + 56.0, scene.height - 24.0),
  )

  <g class="illusion">
    <path class="sight" d={paths.line([illusion.sight.origin, illusion.place])}/>
    <g class="phantom">
      <path class="aura" d={@course} stroke-width={2.0 * piece.half_width}/>
      <Striped course={@course}/>
      <circle r="7" transform={paths.moved_to(@broken_off.place)}/>
    </g>
    <path class="leader" d={paths.line([@broken_off.place, @label_place])}/>
    <g class="label" transform={paths.moved_to(@label_place)}>
      <rect x="-88" y="-16" width="176" height="32" rx="16"/>
      <text y="6">"Seems to be here"</text>
    </g>
  </g>
}
