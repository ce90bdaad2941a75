// A die in the tray, where unlike a copy it can hit other dice, and wobbles when it does.
import ../putty/mesh { Vector, mesh, normals_of }
import ../putty/shape { Shape }
import ./body { Body, Contact, Patch }
import ./jiggle { Jiggle }
import ./solid { Plane, Solid }

// A slower bump than this goes unnoticed.
const softest_bump = 3.0

pub data Piece {
  body: Body,
  solid: Solid,
  // Planes that wrap the die tightly, in its own frame. Other dice are kept outside them.
  wrapping: List<Plane>,
  jiggle: Jiggle = Jiggle(),
  // The speed of the last bump, which fades, so that one long contact is felt just once.
  last_bump: F64 = 0.0,
}

pub fn Piece.new(shape: Shape, body: Body) -> Piece {
  solid = Solid.of(shape)
  normals = normals_of(shape.points)
  wrapping =
    mesh.feet.map(point => Plane { normal: normals[point], offset: solid.reach(normals[point]) })
  Piece { body, solid, wrapping }
}

// Returns whether a contact that's closing at `speed` is a new bump.
pub fn Piece.feel(edit self, normal: Vector, speed: F64) -> Bool {
  if speed < max(softest_bump, 1.3 * @last_bump) { return false }
  @last_bump = speed
  @jiggle.bump(normal, speed)
  true
}

// Where this die's feet have sunk into `other`.
pub fn Piece.touching(self, other: Piece) -> Contact? {
  if (@body.position - other.body.position).length() > @solid.radius + other.solid.radius {
    return none
  }

  to_other = other.body.turn.inverse()
  var patch = Patch(), way_out = Vector.zero()
  for foot in @solid.feet {
    point = to_other.rotate(@body.to_world(foot) - other.body.position)
    exit = other.nearest_exit(point) else continue
    patch.add(foot, exit.depth_of(point))
    way_out += exit.normal * exit.depth_of(point).powi(3)
  }

  patch.contact(@body, other.body.turn.rotate(try way_out.normalize()))
}

// The plane of the wrapping that's nearest to a point inside it. It's none for a point outside.
fn Piece.nearest_exit(self, point: Vector) -> Plane? {
  if point.length() > @solid.radius { return none }

  var nearest = @wrapping[0]
  for plane in @wrapping {
    if plane.depth_of(point) <= 0.0 { return none }
    if plane.depth_of(point) < nearest.depth_of(point) { nearest = plane }
  }

  nearest
}
