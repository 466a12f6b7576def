// Names the two sides of a boundary, each in its material's color.
import ../optics { Material }

pub view Sides(from: Material, into: Material) {
  <span><Swatch material={from}/> " → " <Swatch material={into}/></span>
}

pub view Swatch(material: Material) {
  <span class="swatch material-{material.name}">{material.label}</span>
}
