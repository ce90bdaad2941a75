// Measures how much of each number a die shows to someone who looks straight down from far away.
import ../putty/mesh { Triangle, Vector, mesh }
import ../putty/shape { widest }
import ../rules/dice { Axis, Face }

// Overhangs are found on a grid with this many spots each way, which covers the widest die.
const spots = 100
const spacing = 2.0 * widest / F64(spots)

// The highest putty that's been found over a spot.
data Top { height: F64, axis: Axis }

type View { areas: [F64; 3] = [0.0; 3], tops: List<Top?> }

// The areas are by axis. `points` are the die's, turned as it lies and measured from its middle.
pub fn areas_from_above(points: [Vector]) -> [F64; 3] {
  var view = View { tops: List.filled(spots * spots, none) }
  for face in Face.all {
    for triangle in mesh.faces[Int(face)] { view.add(triangle, points, face.axis) }
  }

  view.areas
}

// All that faces up is added exactly, and the grid only takes away what's hidden.
fn View.add(edit self, triangle: Triangle, points: [Vector], axis: Axis) {
  facing = triangle.facing(points)
  if facing.z <= 0.0 { return }
  @areas[axis] += facing.z

  (a, b, c) = (points[triangle.a.point], points[triangle.b.point], points[triangle.c.point])
  (low, high) = (a.min(b).min(c), a.max(b).max(c))
  for row in first_spot_past(low.y)..first_spot_past(high.y) {
    for column in first_spot_past(low.x)..first_spot_past(high.x) {
      (x, y) = (place_of(column), place_of(row))
      if is_left_of(x, y, a, b) and is_left_of(x, y, b, c) and is_left_of(x, y, c, a) {
        height = a.z - (facing.x * (x - a.x) + facing.y * (y - a.y)) / facing.z
        @cover(row * spots + column, Top { height, axis })
      }
    }
  }
}

// Where there's putty over a spot already, the lower of the two is hidden.
fn View.cover(edit self, spot: Int, top: Top) {
  if @tops[spot] is some(other) {
    hidden = if other.height > top.height { top.axis } else { other.axis }
    @areas[hidden] -= spacing * spacing
    if other.height > top.height { return }
  }

  @tops[spot] = top
}

fn place_of(spot: Int) -> F64 { (F64(spot) + 0.5) * spacing - widest }

fn first_spot_past(place: F64) -> Int {
  ((place + widest) / spacing + 0.5).to_int_clamped(0, spots)
}

// A spot that's right on an edge is left of it neither way, so neighbors never hide each other.
fn is_left_of(x: F64, y: F64, from: Vector, to: Vector) -> Bool {
  (from.x - x) * (to.y - y) > (from.y - y) * (to.x - x)
}
