// A die in the tray, where it can hit other dice, and wobbles when it does.
import ../putty/mesh { Vector, mesh, normals_of }
import ../putty/shape { Shape }
import ./body { Body, Contact, Patch }
import ./jiggle { Jiggle }
import ./solid { Plane, Solid, leeway }

// A slower bump than this goes unnoticed.
const softest_bump = 3.0

pub data Piece {
  body: Body,
  solid: Solid,
  // Planes that wrap the die tightly, in its own frame. Other dice are kept outside them.
  wrapping: List<Plane>,
  // One of those planes for each face. Most feet of another die are outside one of these six.
  crate: List<Plane>,
  jiggle: Jiggle = Jiggle(),
  // The speed of the last bump, which fades, so that one long contact is felt just once.
  last_bump: F64 = 0.0,
}

pub fn Piece.new(shape: Shape, body: Body) -> Piece {
  solid = Solid.of(shape)
  normals = normals_of(shape.points)
  wrapping =
    mesh.feet.map(point => Plane { normal: normals[point], offset: solid.reach(normals[point]) })
  crate = solid.face_normals.map(
    normal => wrapping.max_by(plane => plane.normal.dot(normal)) else panic("a die has feet")
  )
  Piece { body, solid, wrapping, crate }
}

// Returns whether a contact that's closing at `speed` is a new bump.
pub fn Piece.feel(edit self, normal: Vector, speed: F64) -> Bool {
  if speed < max(softest_bump, 1.3 * @last_bump) { return false }
  @last_bump = speed
  @jiggle.bump(normal, speed)
  true
}

// Where this die's feet have sunk into `other`.
pub fn Piece.touching(self, other: Piece) -> Contact? {
  if (@body.position - other.body.position).length() > @solid.radius + other.solid.radius {
    return none
  }

  crate = try @crate_of(other)
  to_other = other.body.turn.inverse()
  var patch = Patch(), way_out = Vector.zero()
  for row in @solid.rows {
    if crate.any(plane => row.is_clear_of(plane)) { continue }
    for foot in row.feet {
      if crate.any(plane => plane.depth_of(foot) < -leeway) { continue }
      point = to_other.rotate(@body.to_world(foot) - other.body.position)
      exit = other.nearest_exit(point) else continue
      patch.add(foot, exit.depth_of(point))
      way_out += exit.normal * exit.depth_of(point).powi(3)
    }
  }

  patch.contact(@body, other.body.turn.rotate(try way_out.normalize()))
}

// The crate of `other` in this die's own frame, starting with the plane that this die is furthest
// outside. It's none if the whole die is outside one.
fn Piece.crate_of(self, other: Piece) -> [Plane; 6]? {
  turn = @body.turn.inverse().times(other.body.turn)
  middle = other.body.turn.inverse().rotate(@body.position - other.body.position)
  var crate = [other.crate[0]; 6]
  for at, plane in other.crate {
    crate[at] = Plane { normal: turn.rotate(plane.normal), offset: plane.depth_of(middle) }
    if crate[at].offset + @solid.radius < -leeway { return none }
    if crate[at].offset < crate[0].offset { crate.swap(0, at) }
  }

  crate
}

// The plane of the wrapping that's nearest to a point inside it. It's none for a point outside.
fn Piece.nearest_exit(self, point: Vector) -> Plane? {
  if point.length() > @solid.radius { return none }

  var nearest = 0, least = F64.infinity()
  for at, plane in @wrapping {
    depth = plane.depth_of(point)
    if depth >= least { continue }
    if depth <= 0.0 { return none }
    (nearest, least) = (at, depth)
  }

  @wrapping[nearest]
}
