// The opaque things on a table. Each fills the outline that stops the light.
import ../scene { Prop }
import ../shape { Bounds }
import ./paths

const book_thickness = 30.0

pub view Opaque(prop: Prop) {
  live outline = paths.outline(prop.shape)
  live bounds = prop.shape.bounds()

  match prop.solid {
    :menu => <MenuCard outline={@outline} bounds={@bounds}/>
    :cup => <Cup outline={@outline} bounds={@bounds}/>
    :books => <Books bounds={@bounds}/>
    :lamp => <path class="lampshade" d={@outline}/>
    :ring => <Ring bounds={@bounds}/>
    :wood => <path class="wood" d={@outline}/>

    // The room and the guest have drawings of their own.
    :eye | :guest | :ceiling | :tabletop | :wall => {}
  }
}

view MenuCard(outline: Str, bounds: Bounds) {
  <path class="china" d={outline}/>
  <text
    class="lettering"
    transform="translate({bounds.center().x + 8.0} {bounds.bottom - 18.0}) rotate(-90)"
  >
    "MENU"
  </text>
}

view Cup(outline: Str, bounds: Bounds) {
  <g transform="translate({bounds.center().x} {bounds.top})">
    <path class="steam" d="M -14 -10 q -10 -14 0 -26 t 0 -26 M 14 -10 q -10 -14 0 -26 t 0 -26"/>
    <path class="handle" d="M 44 18 c 36 -2 32 44 -6 48"/>
  </g>
  <path class="china" d={outline}/>
  <rect
    class="band"
    x={bounds.left + 3.0}
    y={bounds.top + 14.0}
    width={bounds.width() - 6.0}
    height="8"
  />
}

view Ring(bounds: Bounds) {
  <g class="ring" transform={paths.moved_to(bounds.center())}>
    <circle r={bounds.width() / 2.0 - 4.0}/>
    <path d="M -14 -44 L 0 -26 L 14 -44"/>
  </g>
}

view Books(bounds: Bounds) {
  live count = (bounds.height() / book_thickness).round().to_int_clamped(1, 20)
  live thickness = bounds.height() / F64(@count)

  for i in 0..@count {
    <g class="book-{i % 4}" transform="translate({bounds.left} {bounds.top + F64(i) * @thickness})">
      <rect class="cover" width={bounds.width()} height={@thickness} rx="3"/>
      <path
        class="gilt"
        d="M 12 2 V {@thickness - 2.0} M {bounds.width() - 12.0} 2 V {@thickness - 2.0} M {30 + i % 3 * 8} {@thickness / 2.0} h 44"
      />
    </g>
  }
}
