// Draws what's on a table. Clear bodies are drawn from the very outlines that bend the light.
import ../illusion { Illusion }
import ../layouts { Layout }
import ../scene { Body }
import ../seats { Table }
import ../shape { Shape }
import ../tableware { Straw }
import ../vector { Vector, at, toward }
import ../words
import ./guest { Portrait }
import ./paths
import ./props { Opaque }
import ./room { Room, Tabletop }

// The guest looks at the straw, or at where it seems to be if there's an `illusion`. A laid table's
// clip paths are named after `id`, so two pictures of laid tables can't share one.
pub view StillLife(id: Literal, table: Table, illusion: Illusion? = none) {
  live layout = table.layout()

  <Room/>
  <Portrait
    guest={table.guest()}
    eye={@layout.eye}
    gaze={illusion?.sight.heading else (@layout.straw.source - @layout.eye).unit()}
    remark={illusion.map(seen => words.remark(table.guest(), seen.whereabouts))}
  />
  <Tabletop/>
  match table {
    :cafe(_) => <CafeThings layout={@layout} is_broken={illusion is not none}/>
    :laid(_) => <LaidThings id={id} layout={@layout} is_broken={illusion is not none}/>
  }
}

view CafeThings(layout: Layout, is_broken: Bool) {
  <Props layout={layout}/>
  <DrinkingStraw straw={layout.straw} is_broken={is_broken}/>
  for i, body in layout.scene.bodies key i {
    if body.material == :crystal { <Threads shape={body.shape}/> }
    <Clear body={body}/>
  }
}

view LaidThings(id: Literal, layout: Layout, is_broken: Bool) {
  <DrinkingStraw straw={layout.straw} is_broken={is_broken}/>
  <g class="laid"><Overlapping bodies={layout.scene.bodies} id={id}/></g>

  // Wood stops the glint whatever else is there, so it's drawn over everything.
  <Props layout={layout}/>
}

view Props(layout: Layout) {
  for i, prop in layout.scene.props key i { <Opaque prop={prop}/> }
}

// The last body fills its space, so its outline is cut out of all those before it.
view Overlapping(bodies: [Body], id: Literal) {
  last = bodies.last() else return

  <clipPath id="{id}-{bodies.size}">
    <path
      clip-rule="evenodd"
      d="M 0 0 H {scene.width} V {scene.height} H 0 Z {paths.outline(last.shape)}"
    />
  </clipPath>
  <g clip-path="url(#{id}-{bodies.size})">
    <Overlapping bodies={bodies[..bodies.size - 1]} id={id}/>
  </g>
  <Clear body={last}/>
}

view Clear(body: Body) {
  <path class="body material-{body.material.name}" d={paths.outline(body.shape)}/>
  if body.shape is :disc(center, radius) { <Shine center={center} radius={radius * 0.76}/> }
}

view Shine(center: Vector, radius: F64) {
  live start = paths.pair(center + toward(-70.0) * radius)
  live end = paths.pair(center + toward(-25.0) * radius)

  <path class="shine" d="M {@start} A {radius} {radius} 0 0 1 {@end}"/>
}

// A crystal hangs from the ceiling by whichever corners are near its top.
view Threads(shape: Shape) {
  :polygon(corners) = shape else return

  for i, corner in corners key i {
    if corner.y < shape.bounds().top + 20.0 {
      <path class="thread" d={paths.line([corner, at(corner.x, scene.ceiling)])}/>
    }
  }
}

// A broken straw's wet part fades, since the guest sees that somewhere else.
view DrinkingStraw(straw: Straw, is_broken: Bool) {
  live tip = straw.bend + at(-52.0, -20.0)

  if is_broken {
    <g class="faded"><Striped course={paths.line([straw.foot, straw.waterline])}/></g>
    <Striped
      course={paths.line([straw.waterline, straw.bend, @tip])}
      from_foot={straw.foot.distance_to(straw.waterline)}
    />
  } else {
    <Striped course={paths.line([straw.foot, straw.bend, @tip])}/>
  }
}

// A length of straw. Its stripes are counted from the foot, so that a break doesn't move them.
pub view Striped(course: Str, from_foot: F64 = 0.0) {
  <path class="straw" d={course}/>
  <path class="straw stripes" d={course} stroke-dashoffset={from_foot}/>
}
