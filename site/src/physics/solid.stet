// What the physics needs to know about a shape, worked out once. Every die has a mass of 1.
import extra/space
import ../putty/mesh { Vector, mesh }
import ../putty/shape { Shape }
import ../rules/dice { Face }

pub type Matrix = space.Mat3<F64>

// The points whose dot product with `normal` is less than `offset` are behind the plane.
pub data Plane { normal: Vector, offset: F64 }

pub fn Plane.depth_of(self, point: Vector) -> F64 { @offset - point.dot(@normal) }

// A shortcut rules out only what's clear by this much, so that rounding never loses a contact.
pub const leeway = 1e-9

// A line of feet, all within `girth` of the segment that runs `half` each way from `middle`.
pub data Row { feet: List<Vector>, middle: Vector, half: Vector, girth: F64 }

fn Row.of(take feet: List<Vector>) -> Row {
  (first, last) = (feet[0], feet[feet.size - 1])
  (middle, half) = ((first + last) / 2.0, (last - first) / 2.0)
  (direction, length) = (half.normalize_or_zero(), half.length())
  var girth = 0.0
  for foot in feet {
    nearest = middle + direction * (foot - middle).dot(direction).clamp(-length, length)
    girth = max(girth, (foot - nearest).length())
  }

  Row { feet, middle, half, girth }
}

// If this is true, none of the row's feet is behind the plane, so they needn't be looked at.
pub fn Row.is_clear_of(self, plane: Plane) -> Bool {
  plane.depth_of(@middle) + @half.dot(plane.normal).abs() + @girth < -leeway
}

pub data Solid {
  points: List<Vector>,
  feet: List<Vector>,
  rows: List<Row>,
  radius: F64,
  inverse_inertia: Matrix,
  face_normals: List<Vector>,
}

pub fn Solid.of(shape: Shape) -> Solid {
  Solid {
    points: shape.points,
    feet: feet_of(shape),
    rows: mesh.rows.map(row => Row.of(row.map(point => shape.points[point]))),
    radius: shape.points.map(point => point.length()).max() else 0.0,
    inverse_inertia: inertia_of(shape).inverse() else panic("a shape has volume"),
    face_normals: Face.all.map(face => shape.normal_of(face)),
  }
}

pub fn feet_of(shape: Shape) -> List<Vector> { mesh.feet.map(point => shape.points[point]) }

// How far the feet extend along a unit vector.
pub fn Solid.reach(self, direction: Vector) -> F64 {
  var furthest = 0.0
  for foot in @feet { furthest = max(furthest, foot.dot(direction)) }
  furthest
}

// The matrix that takes v to a times b·v.
pub fn outer(a: Vector, b: Vector) -> Matrix { Matrix { x: a * b.x, y: a * b.y, z: a * b.z } }

// This adds up the tetrahedra between the die's middle and each triangle.
fn inertia_of(shape: Shape) -> Matrix {
  var spread = Matrix.from_scale(Vector.zero()), volume = 0.0
  for triangles in mesh.faces {
    for triangle in triangles {
      (a, b, c) = (
        shape.points[triangle.a.point],
        shape.points[triangle.b.point],
        shape.points[triangle.c.point],
      )
      part = triangle.volume(shape.points)
      spread += (outer(a, a) + outer(b, b) + outer(c, c) + outer(a + b + c, a + b + c))
        * (part / 20.0)
      volume += part
    }
  }

  (Matrix.identity() * (spread.x.x + spread.y.y + spread.z.z) - spread) / volume
}
