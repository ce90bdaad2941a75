// The wobble that follows a bump. It only changes how a die is drawn, and always dies away.
import ../putty/mesh { Vector }
import ./solid { Matrix, outer }

// In radians a second, and the share of its speed that's lost in a second.
const frequency = 27.0
const fading = 8.0

const none_at_all: Matrix = Matrix.from_scale(Vector.zero())

pub type Jiggle { strain: Matrix, rate: Matrix }

pub fn Jiggle.new() -> Jiggle { Jiggle { strain: none_at_all, rate: none_at_all } }

// Starts the die squashing along a unit vector, and swelling the other two ways.
pub fn Jiggle.bump(edit self, direction: Vector, speed: F64) {
  @rate += (Matrix.identity() * 0.5 - outer(direction, direction) * 1.5) * (0.36 * min(speed, 24.0))
}

pub fn Jiggle.advance(edit self, seconds: F64) {
  @rate -= (@strain * frequency.powi(2) + @rate * fading) * seconds
  @strain += @rate * seconds
  if size_of(@strain) + size_of(@rate) / frequency < 0.004 { self = Jiggle() }
}

pub fn Jiggle.is_over(self) -> Bool { self == Jiggle() }

pub fn Jiggle.bend(self, point: Vector) -> Vector { point + @strain.apply(point) }

fn size_of(matrix: Matrix) -> F64 { matrix.x.length() + matrix.y.length() + matrix.z.length() }
