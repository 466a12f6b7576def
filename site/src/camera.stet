// Which part of the room is in the picture.
import ./optics { Material }
import ./scene { height, width }
import ./vector { Vector, at }

// At a zoom of 1 the whole room shows.
pub data Camera { center: Vector, zoom: F64 }

pub const whole_room = Camera { center: at(width, height) / 2.0, zoom: 1.0 }

// The camera closes in where the light is slow, and stands back in the air to show the eye.
pub fn following(place: Vector, material: Material) -> Camera {
  if material == :air {
    inside_room(place + at(220.0, 0.0), 1.2)
  } else {
    inside_room(place + at(60.0, 0.0), 1.9)
  }
}

fn inside_room(center: Vector, zoom: F64) -> Camera {
  half = at(width, height) / (2.0 * zoom)
  Camera {
    center: at(center.x.clamp(half.x, width - half.x), center.y.clamp(half.y, height - half.y)),
    zoom,
  }
}

// Drifts part of the way to `goal`, and lands on it once the rest would be too little to see.
pub fn Camera.eased_toward(self, goal: Camera, seconds: F64) -> Camera {
  if @center.distance_to(goal.center) < 0.5 and @zoom.is_near(goal.zoom, 0.001) { return goal }
  share = 1.0 - (-3.0 * seconds).exp()
  inside_room(@center + (goal.center - @center) * share, @zoom + (goal.zoom - @zoom) * share)
}

pub fn Camera.size(self) -> Vector { at(width, height) / @zoom }
pub fn Camera.corner(self) -> Vector { @center - @size() / 2.0 }

// The place in the room that's this far across and down the picture, from 0 to 1 each way.
pub fn Camera.place_at(self, shares: Vector) -> Vector {
  @corner() + at(shares.x * @size().x, shares.y * @size().y)
}
