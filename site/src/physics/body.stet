// One die in motion. It moves as a rigid body that sinks a little way into whatever it touches, and
// is pushed back as if by a spring. Lengths are in half widths of a cube, and z points up.
import random { Rng }
import vectors { vec3 }
import extra/space
import ../putty/mesh { Vector }
import ../rules/landing { Landing, Rest }
import ./solid { Matrix, Plane, Solid }
import ./view { areas_from_above }

pub type Turn = space.Quat<F64>

// The physics always moves in steps of this many seconds.
pub const tick = 1.0 / 240.0

// A die that hasn't stopped after this many seconds is cocked.
pub const longest_throw = 6.0

pub const floor = Plane { normal: vec3(0.0, 0.0, 1.0), offset: 0.0 }

const gravity = 70.0
const stiffness = 2600.0
const damping = 16.0
const friction = 0.6

// The drag on a contact that's barely slipping. Much more than this would be unstable.
const grip = 35.0

// A die has settled once it has stayed this slow for this many seconds.
const still_speed = 0.08
const settling_time = 0.25

pub data Body {
  position: Vector,
  turn: Turn,
  velocity: Vector = Vector.zero(),
  angular_momentum: Vector = Vector.zero(),
  // The seconds for which it has been still.
  stillness: F64 = 0.0,
}

// A patch where a die is pressed into something. `point` is its middle, `normal` is the way that
// the die is pushed, and `spread` is the mean square distance of the patch from its middle.
// `firmness` is 1 for a single point, and grows slowly with their number.
pub data Contact { point: Vector, normal: Vector, depth: F64, spread: F64, firmness: F64 }

// Gathers the points that have sunk into something. Together they act as one spring, whose length
// is the fourth root of the sum of their depths' fourth powers. Weighting each by its depth cubed
// is what makes that spring give back no more energy than it took, or stacked dice would hum.
pub type Patch {
  cubes: F64 = 0.0,
  fourths: F64 = 0.0,
  points: Vector = Vector.zero(),
  squares: F64 = 0.0,
}

pub fn Patch.new() -> Patch { Patch {} }

pub fn Patch.add(edit self, point: Vector, depth: F64) {
  weight = depth * depth * depth
  @cubes += weight
  @fourths += weight * depth
  @points += point * weight
  @squares += point.length_squared() * weight
}

// The points were measured in `body`'s own frame, and `normal` is in the world's.
pub fn Patch.contact(self, body: Body, normal: Vector) -> Contact? {
  if @fourths == 0.0 { return none }
  (middle, depth) = (@points / @cubes, @fourths.sqrt().sqrt())
  Contact {
    point: body.to_world(middle),
    normal,
    depth,
    spread: max(0.0, @squares / @cubes - middle.length_squared()),
    firmness: @cubes * depth / @fourths,
  }
}

pub fn Body.to_world(self, point: Vector) -> Vector { @position + @turn.rotate(point) }

pub fn Body.spin(self, solid: Solid) -> Vector {
  @turn.rotate(solid.inverse_inertia.apply(@turn.inverse().rotate(@angular_momentum)))
}

pub fn Body.velocity_at(self, solid: Solid, point: Vector) -> Vector {
  @velocity + @spin(solid).cross(point - @position)
}

pub fn Body.touching(self, solid: Solid, plane: Plane) -> Contact? {
  own = Plane { normal: @turn.inverse().rotate(plane.normal), offset: plane.depth_of(@position) }
  if own.offset < -solid.radius { return none }

  var patch = Patch()
  for row in solid.rows {
    if row.is_clear_of(own) { continue }
    for foot in row.feet {
      depth = own.depth_of(foot)
      if depth > 0.0 { patch.add(foot, depth) }
    }
  }

  patch.contact(self, plane.normal)
}

// What a contact does to a die in one tick.
pub data Shove { point: Vector, force: Vector, torque: Vector }

pub fn Shove.times(self, factor: F64) -> Shove {
  Shove { point: @point, force: @force * factor, torque: @torque * factor }
}

// `velocity` and `spin` are the die's at the contact, relative to what it touches.
pub fn Contact.shove(self, velocity: Vector, spin: Vector) -> Shove {
  parting = velocity.dot(@normal)
  load = @firmness * max(0.0, stiffness * @depth - damping * parting)
  slip = velocity - @normal * parting

  // A wide patch resists rocking and twisting, and even a small one resists rolling, as putty does.
  width = @spread + 0.06
  Shove {
    point: @point,
    force: @normal * load - at_most(slip * grip, friction * load),
    torque: -at_most(spin * (damping * width), 0.2 * load * width.sqrt()),
  }
}

pub fn at_most(vector: Vector, length: F64) -> Vector {
  if vector.length() <= length { vector } else { vector * (length / vector.length()) }
}

pub fn Body.receive(edit self, shove: Shove) {
  @velocity += shove.force * tick
  @angular_momentum += ((shove.point - @position).cross(shove.force) + shove.torque) * tick
}

// Bounces off something that doesn't move.
pub fn Body.rebound(edit self, solid: Solid, contact: Contact) {
  @receive(contact.shove(@velocity_at(solid, contact.point), @spin(solid)))
}

// Moves on by one tick.
pub fn Body.fall(edit self, solid: Solid) {
  // One tick of sliding or turning, and the wait to be still starts over.
  claim if @velocity.length() < 0.08 and (old self).spin(solid).length() < 0.08 {
    identical(@stillness, old @stillness + 1.0 / 240.0)
  } else {
    @stillness == 0.0
  }

  spin = @spin(solid)
  @velocity.z -= gravity * tick
  @position += @velocity * tick
  @turn = Turn.from_rotation_vector(spin * tick).times(@turn).normalize() else @turn
  is_slow = @velocity.length() < still_speed and spin.length() < still_speed
  @stillness = if is_slow { @stillness + tick } else { 0.0 }
}

// Holds the die to a gentle pace, in every direction but down.
pub fn Body.calm(edit self) {
  sideways = at_most(vec3(@velocity.x, @velocity.y, 0.0), 6.0)
  @velocity = vec3(sideways.x, sideways.y, min(@velocity.z, 5.0))
  @angular_momentum = at_most(@angular_momentum, 3.0)
}

pub fn Body.is_still(self) -> Bool {
  claim result == (@stillness >= 0.25)

  @stillness >= settling_time
}

pub fn Body.landing(self, solid: Solid) -> Landing {
  claim if result is :on(_) { @stillness >= 0.25 and @touching(solid, floor) is not none }
  claim (result == :cocked(:moving)) == not (@stillness >= 0.25)
  claim (result == :cocked(:off_the_felt))
    == (@stillness >= 0.25 and @touching(solid, floor) is none)

  down = @turn.inverse().rotate(-floor.normal)
  var tilts = [0.0; 6]
  for face, normal in solid.face_normals {
    tilts[face] = space.angle_between(normal, down).to_degrees()
  }

  is_on_floor = @touching(solid, floor) is not none
  Rest { is_still: @is_still(), is_on_floor, tilts, view: @view(solid) }.landing()
}

// How much of each number is seen from straight above.
pub fn Body.view(self, solid: Solid) -> [F64; 3] {
  areas_from_above(solid.points.map(point => @turn.rotate(point)))
}

pub fn random_vector(edit rng: Rng) -> Vector { vec3(rng.normal(), rng.normal(), rng.normal()) }
