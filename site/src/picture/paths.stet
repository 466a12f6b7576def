// Turns geometry into the text of SVG attributes.
import ../shape { Shape }
import ../vector { Vector, toward }

pub fn pair(point: Vector) -> Text { "{point.x.to_fixed(1)} {point.y.to_fixed(1)}" }

pub fn line(points: [Vector]) -> Text { "M {points.map(pair).join(" L ")}" }

pub fn outline(shape: Shape) -> Text {
  match shape {
    :polygon(corners) => "{line(corners)} Z"
    :disc(center, radius) => {
      half = "a {radius} {radius} 0 0 0"
      "M {pair(center)} m {-radius} 0 {half} {2.0 * radius} 0 {half} {-2.0 * radius} 0 Z"
    }
  }
}

// A slice of a circle round the origin, which runs clockwise between two bearings.
pub fn wedge(from: F64, to: F64, radius: F64) -> Text {
  "M 0 0 L {pair(toward(from) * radius)} A {radius} {radius} 0 0 1 {pair(toward(to) * radius)} Z"
}

pub fn moved_to(point: Vector) -> Text { "translate({pair(point)})" }
