import ../putty/shape { Shape }

fn cube_at(height: F64, degrees: F64, stillness: F64) -> Landing {
  turn = Turn.from_rotation_vector(vec3(degrees.to_radians(), 0.0, 0.0))
  Body { position: vec3(0.0, 0.0, height), turn, stillness }.landing(Solid.of(Shape.cube()))
}

test "a body is read only when it's still, on the floor and nearly flat" {
  expect cube_at(0.99, 0.0, 1.0) == :on(:bottom) and cube_at(0.99, 109.0, 1.0) == :on(:front)
  expect cube_at(0.99, 0.0, 0.1) == :cocked(:moving)
  expect cube_at(1.1, 0.0, 1.0) == :cocked(:off_the_felt)
  expect cube_at(0.99, 22.0, 1.0) == :cocked(:no_face_down)
}

test "a cube that leans 19.9 degrees counts, and one that leans 20.1 doesn't" {
  way = each(1.0, -1.0)
  expect cube_at(0.99, way * 19.9, 1.0) == :on(:bottom)
  expect cube_at(0.99, way * each(20.1, 20.4), 1.0) == :cocked(:no_face_down)
}

// How many ticks a cube takes to be still, if it's kept to this speed and spin. It's none if a
// whole second isn't enough.
fn ticks_until_still(speed: F64, spin: F64) -> Int? {
  solid = Solid.of(Shape.cube())
  var body = Body { position: Vector.zero(), turn: Turn.identity() }
  for ticks in 1..=240 {
    body.velocity = vec3(speed, 0.0, gravity * tick)
    body.angular_momentum = vec3(0.0, 0.0, spin / solid.inverse_inertia.z.z)
    body.fall(solid)
    if body.is_still() { return ticks }
  }

  none
}

test "a die is still after a quarter of a second, unless it's creeping or turning" {
  expect ticks_until_still(0.079, 0.079) == 240 / 4
  expect ticks_until_still(0.081, 0.0) is none
  expect ticks_until_still(0.0, 0.081) is none
}
