// The straw as the guest believes it to be, and the line that they look along.
import ../callout { label_reach }
import ../illusion { Illusion }
import ../layouts { Layout }
import ../ride { Ride }
import ../wet_part
import ./paths
import ./still_life { Striped }

pub view Phantom(illusion: Illusion, ride: Ride, layout: Layout) {
  live broken_off = wet_part.of(illusion, ride, layout.straw)
  live course = paths.line([@broken_off.foot, @broken_off.top])
  live way = ride.trail().map(waypoint => waypoint.place) + [illusion.place]
  live label = callout.of(@way, @broken_off, layout)

  <g class="illusion">
    <path class="sight" d={paths.line([illusion.sight.origin, illusion.place])}/>
    <g class="phantom">
      <path class="aura" d={@course} stroke-width={2.0 * wet_part.half_width}/>
      <Striped course={@course}/>
      <circle r="7" transform={paths.moved_to(@broken_off.place)}/>
    </g>
    <path class="leader" d={paths.line([@broken_off.place, @label.anchor])}/>
    <g class="label" transform={paths.moved_to(@label.center)}>
      <rect
        x={-label_reach.x}
        y={-label_reach.y}
        width={2.0 * label_reach.x}
        height={2.0 * label_reach.y}
        rx={label_reach.y}
      />
      <text y="6">"Seems to be here"</text>
    </g>
  </g>
}
