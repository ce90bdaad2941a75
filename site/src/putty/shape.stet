// The shape of one die. No Shape can be made in which a face is crushed or turned inside out.
import ../rules/dice { Face }
import ./mesh { Corner, Triangle, Vector, mesh }

// Every point stays between these distances from the die's middle.
pub const thinnest = 0.3
pub const widest = 2.5

// A face starts with an area of about 3.5. Its numeral can shrink by more than the face does.
const smallest_face = 0.8
const smallest_triangle = 0.0004

const cube_volume: F64 = volume_of(mesh.cube)

// The points are measured from the center of mass, and are those of `mesh`.
pub type Shape { pub readonly points: List<Vector> }
  claim @points.size == mesh.cube.size
  claim every point in @points { 0.3 <= point.length() <= 2.5 }
  claim every face: Face { is_sound(@points, face) }

// A face is sound if all of it looks away from the die's middle, and it hasn't been crushed.
spec fn is_sound(points: [Vector], face: Face) -> Bool {
  triangles = mesh.faces[Int(face)]
  (every at in 0..triangles.size { looks_outward(points, triangles[at]) })
    and area_of(points, triangles) >= 0.8
}

spec fn looks_outward(points: [Vector], triangle: Triangle) -> Bool {
  facing = facing_of(points, triangle)
  volume = facing.dot(place_of(points, triangle.a)) / 3.0
  facing.length() >= 0.0004 and volume > facing.length() * 0.01
}

spec fn area_of(points: [Vector], triangles: [Triangle]) -> F64 {
  last = triangles.last() else return 0.0
  area_of(points, triangles[..triangles.size - 1]) + facing_of(points, last).length()
}

spec fn facing_of(points: [Vector], triangle: Triangle) -> Vector {
  start = place_of(points, triangle.a)
  (place_of(points, triangle.b) - start).cross(place_of(points, triangle.c) - start) * 0.5
}

spec fn place_of(points: [Vector], corner: Corner) -> Vector {
  points.get(corner.point) else Vector.zero()
}

fn is_within_reach(point: Vector) -> Bool { thinnest <= point.length() <= widest }

fn is_whole(points: [Vector], face: Face) -> Bool {
  claim result == is_sound(points, face)

  var area = 0.0
  for at, triangle in mesh.faces[Int(face)] {
    invariant identical(area, area_of(points, mesh.faces[Int(face)][..at]))
    invariant every done in 0..at { looks_outward(points, mesh.faces[Int(face)][done]) }

    size = triangle.facing(points).length()
    prove identical(triangle.facing(points), facing_of(points, triangle))
    if not (size >= smallest_triangle and triangle.volume(points) > size * 0.01) { return false }
    area += size
  }

  area >= smallest_face
}

fn Shape.of(take points: List<Vector>) -> Shape? {
  if points.size != mesh.cube.size or not points.all(is_within_reach) { return none }
  if not Face.all.all(face => is_whole(points, face)) { return none }
  Shape { points }
}

pub fn Shape.cube() -> Shape { Shape.of(mesh.cube) else panic("a cube is a sound shape") }

pub fn Shape.is_cube(self) -> Bool { @points == mesh.cube }

// Putty can't be gained or lost, so this scales the points to a cube's volume, and centers them.
pub fn Shape.molded_from(points: [Vector]) -> Shape? {
  middle = center_of(points)
  scale = (cube_volume / volume_of(points)).cbrt()
  Shape.of(points.map(point => (point - middle) * scale))
}

// Takes back a shape's points exactly as they were, if they're centered and have a cube's volume.
pub fn Shape.restored(points: [Vector]) -> Shape? {
  claim if result is some(whole) { identical(whole.points[..], points) }

  shape = try Shape.of(points)
  is_centered = center_of(points).length() < 1e-6
  if is_centered and volume_of(points).is_near(cube_volume, 1e-6) { shape } else { none }
}

fn volume_of(points: [Vector]) -> F64 {
  var volume = 0.0
  for triangles in mesh.faces {
    for triangle in triangles { volume += triangle.volume(points) }
  }

  volume
}

fn center_of(points: [Vector]) -> Vector {
  var moment = Vector.zero()
  for triangles in mesh.faces {
    for triangle in triangles {
      corners = points[triangle.a.point] + points[triangle.b.point] + points[triangle.c.point]
      moment += corners * (triangle.volume(points) / 4.0)
    }
  }

  moment / volume_of(points)
}

// The way that a face looks as a whole, whatever dents it has.
pub fn Shape.normal_of(self, face: Face) -> Vector {
  var total = Vector.zero()
  for triangle in mesh.faces[Int(face)] { total += triangle.facing(@points) }
  total.normalize_or_zero()
}

// How far the die extends from its middle along a unit vector.
pub fn Shape.reach(self, direction: Vector) -> F64 {
  var furthest = 0.0
  for point in @points { furthest = max(furthest, point.dot(direction)) }
  furthest
}
