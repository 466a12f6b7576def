// The straw as the guest believes it to be, and the line that they look along.
import ../illusion { Illusion, flip }
import ../ride { Ride }
import ../scene
import ../tableware { Straw }
import ../vector { at }
import ./paths
import ./still_life { DrinkingStraw }

pub view Phantom(illusion: Illusion, ride: Ride, straw: Straw) {
  live real_lean = (straw.bend - straw.foot).bearing()
  live lean = illusion.lean(ride, @real_lean)
  live pose =
    "rotate({@lean.to_fixed(1)}) scale({flip(ride)} 1) rotate({(-@real_lean).to_fixed(1)})"

  // The walls are the picture's edges, so a straw on one is drawn just in from it.
  live place = at(illusion.place.x.clamp(14.0, scene.width - 14.0), illusion.place.y)

  // The label goes to one side of the straw, and stays inside the picture.
  live label_place = at(
    min(illusion.place.x + 170.0, scene.width - 100.0),
    min(illusion.place.y + 56.0, scene.height - 24.0),
  )

  <g class="illusion">
    <path class="sight" d={paths.line([illusion.sight.origin, illusion.place])}/>
    <g class="phantom" transform="{paths.moved_to(@place)} {@pose}">
      <g transform={paths.moved_to(straw.source * -1.0)}>
        <path class="aura" d={paths.line([straw.foot, straw.bend])}/>
        <DrinkingStraw straw={straw}/>
      </g>
      <circle r="7"/>
    </g>
    <path class="leader" d={paths.line([@place, @label_place])}/>
    <g class="label" transform={paths.moved_to(@label_place)}>
      <rect x="-88" y="-16" width="176" height="32" rx="16"/>
      <text y="6">"Seems to be here"</text>
    </g>
  </g>
}
