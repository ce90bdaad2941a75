import vectors { vec3 }
import ./mesh { mesh }

const east = vec3(1.0, 0.0, 0.0)
const up = vec3(0.0, 0.0, 1.0)

// The thickness of the part that's furthest along `direction`.
fn thickness_toward(shape: Shape, direction: Vector) -> F64 {
  end = shape.points.filter(point => point.dot(direction) > shape.reach(direction) - 0.4)
  2.0 * (end.map(point => point.z).max() else 0.0)
}

fn middle_of_top(shape: Shape) -> Vector {
  shape.points[mesh.cube.find_where(point => (point - up).length() < 1e-9) else panic("no middle")]
}

test "a pinch in the middle of a face makes a slab, which spreads sideways" {
  slab = pinched(Shape.cube(), :top, up, 0.5)
  expect slab.reach(up) < 0.65 and slab.reach(east) > 1.25
  expect thickness_toward(slab, east).is_near(thickness_toward(slab, -east), 1e-6)
}

test "a pinch at the edge of a face makes a wedge, which is thin at that edge" {
  wedge = pinched(Shape.cube(), :top, up + east * 0.8, 0.6)
  expect thickness_toward(wedge, east) < 0.6 * thickness_toward(wedge, -east)
}

test "drawing two faces apart makes a bar" {
  bar = pinched(Shape.cube(), :top, up, -0.8)
  expect bar.reach(up) > 1.4 and bar.reach(east) < 0.9
}

test "a thumb leaves a dent or a lump" {
  expect middle_of_top(thumbed(Shape.cube(), up, up * -0.4)).z < 0.7
  expect middle_of_top(thumbed(Shape.cube(), up, up * 0.6)).z > 1.4
}

test "a knock flattens the corner that it hits, and spares the far one" {
  corner = vec3(1.0, 1.0, 1.0).normalize_or_zero()
  (cube, dented) = (Shape.cube(), knocked(Shape.cube(), corner, 0.25))

  // The putty that's knocked in goes to the rest of the die, which gives a little of the depth
  // back.
  expect dented.reach(corner).is_near(cube.reach(corner) - 0.23, 0.01)
  expect dented.reach(-corner).is_near(cube.reach(-corner), 0.02)
}

test "putty that's pinched too hard stiffens at its thinnest" {
  expect 0.3 <= pinched(Shape.cube(), :top, up, 50.0).reach(up) < 0.33
}
