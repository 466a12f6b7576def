// Finds a clear spot for the label "Seems to be here", as near as it can to the apparent straw.
import ./layouts { Layout }
import ./scene
import ./vector { Vector, at }
import ./wet_part { WetPart }

// The label reaches this far from its middle.
pub const label_reach = at(88.0, 16.0)

// It keeps this far from everything else, so that it doesn't look joined on.
const margin = 8.0

// Spots are tried this far apart.
const spacing = 16.0

// A line from the straw to the label is easy to follow if its length is between these.
const shortest_leader = 36.0
const longest_leader = 200.0

// The label's middle, and the end of the line that leads to it from the straw.
pub data Callout { center: Vector, anchor: Vector }

// Something that mustn't be hidden, as the ground that a square pen would cover.
data Stroke { from: Vector, to: Vector, half_width: F64 }

// `way` runs along the trail to the eye, and then back along the line of sight.
pub fn of(way: [Vector], apparent: WetPart, layout: Layout) -> Callout {
  place = apparent.place
  strokes = strokes_of(way, apparent, layout)
  spots = all_spots(place).sorted_by(spot => spot.anchor.distance_to(place))

  // A straw that's hemmed in by the trail has to be pointed to across it. There's always room on
  // the front of the table, where no light goes.
  spots.first_where(spot => spot.points_plainly(place, strokes) and spot.is_clear_of(strokes))
    else spots.first_where(spot => spot.is_clear_of(strokes))
    else panic("there's no room for the label")
}

fn strokes_of(way: [Vector], apparent: WetPart, layout: Layout) -> List<Stroke> {
  (eye, real) = (layout.eye, layout.straw)
  var strokes: List<Stroke> = [
    Stroke { from: apparent.foot, to: apparent.top, half_width: wet_part.half_width },
    Stroke { from: real.foot, to: real.bend, half_width: 6.0 },

    // These go round the face and the remark that picture/guest.stet draws.
    Stroke { from: eye + at(50.0, 0.0), to: eye + at(50.0, 0.0), half_width: 82.0 },
    Stroke { from: eye + at(-39.0, -117.0), to: eye + at(129.0, -117.0), half_width: 33.0 },
  ]

  for i in 1..way.size {
    strokes.push(Stroke { from: way[i - 1], to: way[i], half_width: 5.0 })
  }

  strokes
}

// A grid of labels over the whole picture, which all point to `place`.
fn all_spots(place: Vector) -> List<Callout> {
  first = label_reach + at(margin, margin)
  last = at(scene.width, scene.height) - first

  // The label's ends are round, so a leader goes to the nearest point between their centers.
  straight = label_reach.x - label_reach.y
  var spots = List<Callout>()
  for y in grid_lines(first.y, last.y) {
    for x in grid_lines(first.x, last.x) {
      anchor = at(place.x.clamp(x - straight, x + straight), y)
      spots.push(Callout { center: at(x, y), anchor })
    }
  }

  spots
}

fn grid_lines(first: F64, last: F64) -> List<F64> {
  var lines = List<F64>(), next = first
  while next <= last {
    lines.push(next)
    next += spacing
  }

  lines
}

fn Callout.is_clear_of(self, strokes: [Stroke]) -> Bool {
  strokes.all(stroke => stroke.misses(@center, label_reach))
}

// Whether the leader gets clear of everything as it leaves `place`, and crosses nothing after that.
fn Callout.points_plainly(self, place: Vector, strokes: [Stroke]) -> Bool {
  length = place.distance_to(@anchor) - label_reach.y
  if not (shortest_leader <= length <= longest_leader) { return false }
  start = place + (@anchor - place).unit() * shortest_leader
  strokes.all(stroke => stroke.misses(start, Vector {}) and not stroke.crosses(start, @anchor))
}

// Whether it keeps its margin from the box that reaches `half_size` from `center`. If it does,
// there's a gap between them either across, or down, or square to the stroke.
fn Stroke.misses(self, center: Vector, half_size: Vector) -> Bool {
  (across, down) = (half_size.x + @half_width + margin, half_size.y + @half_width + margin)
  half = (@to - @from) / 2.0
  offset = center - (@from + half)
  offset.x.abs() > across + half.x.abs()
    or offset.y.abs() > down + half.y.abs()
    or half.cross(offset).abs() > across * half.y.abs() + down * half.x.abs()
}

// Two lines cross if each has the other's ends on opposite sides of it.
fn Stroke.crosses(self, start: Vector, end: Vector) -> Bool {
  (stroke, line) = (@to - @from, end - start)
  (stroke.cross(start - @from) > 0.0) != (stroke.cross(end - @from) > 0.0)
    and (line.cross(@from - start) > 0.0) != (line.cross(@to - start) > 0.0)
}
