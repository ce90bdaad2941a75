// The net of points and triangles that covers a die. Every shape shares it. Bending a die moves its
// points, and never changes which face a triangle belongs to.
import vectors { vec3 }
import ../rules/dice { Face }

pub type Vector = vectors.Vec3<F64>

// Each face is a grid of this many cells each way.
const cells = 12

// An unbent die is two units wide, and its edges are rounded to this radius.
const rounding = 0.3

// Where each line of the grid crosses a face. The outer two cells curve around the edge.
const lines = [-1.0, -0.824, -0.7, -0.525, -0.35, -0.175, 0.0, 0.175, 0.35, 0.525, 0.7, 0.824, 1.0]

// A triangle's corner. `across` and `up` place it on its face, from -1 to 1.
pub data Corner { point: Int, across: F64, up: F64 }

// Its corners run counterclockwise as seen from outside.
pub data Triangle { a: Corner, b: Corner, c: Corner }

pub data Mesh {
  cube: List<Vector>,
  // The triangles of each face, in the order of `Face.all`.
  faces: List<List<Triangle>>,
  // The points on every other line of the grid, which are enough for a die to roll on.
  feet: List<Int>,
  // The same feet in the same order, split where they begin a new line of the grid.
  rows: List<List<Int>>,
}

pub const mesh: Mesh = weave()

pub fn outward(face: Face) -> Vector {
  match face.axis {
    0 => vec3(face.sign, 0.0, 0.0)
    1 => vec3(0.0, face.sign, 0.0)
    else => vec3(0.0, 0.0, face.sign)
  }
}

fn weave() -> Mesh {
  var woven = Mesh { cube: [], faces: [], feet: [], rows: [] }
  var points = Map<(Int, Int, Int), Int>()
  for face in Face.all {
    var corners = List<Corner>()
    for row in 0..=cells {
      first_foot = woven.feet.size
      for column in 0..=cells {
        corners.push(woven.corner_at(edit points, face, column, row))
      }

      if woven.feet.size > first_foot { woven.rows.push(woven.feet[first_foot..].list()) }
    }

    woven.faces.push(triangles_of(corners))
  }

  woven
}

// Neighboring faces share the points along their seam, so `points` has those that are already made.
fn Mesh.corner_at(
  edit self,
  edit points: Map<(Int, Int, Int), Int>,
  face: Face,
  column: Int,
  row: Int,
) -> Corner {
  up = if face.axis == 2 { vec3(0.0, 1.0, 0.0) } else { vec3(0.0, 0.0, 1.0) }
  on_box = outward(face) + up.cross(outward(face)) * lines[column] + up * lines[row]
  place = (thousandths(on_box.x), thousandths(on_box.y), thousandths(on_box.z))
  point = points.get_or_insert(place, @cube.size)
  if point == @cube.size {
    @cube.push(rounded(on_box))
    if column % 2 == 0 and row % 2 == 0 { @feet.push(point) }
  }

  Corner { point, across: lines[column], up: lines[row] }
}

pub fn thousandths(length: F64) -> Int { (length * 1000.0).round().to_int_clamped() }

fn rounded(on_box: Vector) -> Vector {
  core = on_box.map(length => length.clamp(rounding - 1.0, 1.0 - rounding))
  core + (on_box - core).normalize_or_zero() * rounding
}

// The diagonals alternate, so that the net favors no direction.
fn triangles_of(corners: [Corner]) -> List<Triangle> {
  var triangles = List<Triangle>()
  for row in 0..cells {
    for column in 0..cells {
      (low, high) = (row * (cells + 1) + column, (row + 1) * (cells + 1) + column)
      (a, b, c, d) = (corners[low], corners[low + 1], corners[high + 1], corners[high])
      if (row + column) % 2 == 0 {
        triangles.extend([Triangle { a, b, c }, Triangle { a, b: c, c: d }])
      } else {
        triangles.extend([Triangle { a, b, c: d }, Triangle { a: b, b: c, c: d }])
      }
    }
  }

  triangles
}

// A vector that points out of the triangle, and whose length is its area.
pub fn Triangle.facing(self, points: [Vector]) -> Vector {
  start = points[@a.point]
  (points[@b.point] - start).cross(points[@c.point] - start) * 0.5
}

// The volume between the triangle and the origin, which is negative if it faces the origin.
pub fn Triangle.volume(self, points: [Vector]) -> F64 {
  @facing(points).dot(points[@a.point]) / 3.0
}

// The way that the surface looks at each point.
pub fn normals_of(points: [Vector]) -> List<Vector> {
  var totals = List.filled(points.size, Vector.zero())
  for triangles in mesh.faces {
    for triangle in triangles {
      facing = triangle.facing(points)
      for corner in [triangle.a, triangle.b, triangle.c] { totals[corner.point] += facing }
    }
  }

  totals.map(total => total.normalize_or_zero())
}
