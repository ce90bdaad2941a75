// Turns places in the world into places in a picture, and back.
import vectors { vec2, vec3 }
import extra/space/shapes { Ray }
import ../putty/mesh { Vector }

// A place in a picture, with y pointing down.
pub type Spot = vectors.Vec2<F64>

// It looks at the origin, which appears at `center`. Things there are `zoom` times their size.
pub data Camera { up: Vector, back: Vector, distance: F64, zoom: F64, center: Spot }

const right = vec3(1.0, 0.0, 0.0)

// `pitch` is how many degrees the camera is above the floor.
pub fn Camera.new(pitch: F64, distance: F64, zoom: F64, center: Spot) -> Camera {
  (sine, cosine) = (pitch.to_radians().sin(), pitch.to_radians().cos())
  Camera { up: vec3(0.0, sine, cosine), back: vec3(0.0, -cosine, sine), distance, zoom, center }
}

// The same view in a picture that's `factor` times as wide.
pub fn Camera.enlarged(self, factor: F64) -> Camera {
  Camera { ..self, zoom: @zoom * factor, center: @center * factor }
}

pub fn Camera.scale_at(self, point: Vector) -> F64 {
  @zoom * @distance / (@distance - point.dot(@back))
}

pub fn Camera.project(self, point: Vector) -> Spot { @center + @flatten(point) * @scale_at(point) }

// How a direction in the world looks in the picture. It's short if it points at the camera.
pub fn Camera.flatten(self, direction: Vector) -> Spot { vec2(direction.x, -direction.dot(@up)) }

// The move in the world, square to the camera, that looks like `drag` in the picture.
pub fn Camera.across(self, drag: Spot) -> Vector { (right * drag.x - @up * drag.y) / @zoom }

pub fn Camera.ray_through(self, spot: Spot) -> Ray {
  eye = @back * @distance
  Ray.new(eye, @across(spot - @center) - eye) else panic("the camera isn't at the origin")
}
