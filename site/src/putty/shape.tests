import vectors { vec3 }
import ./mesh { outward }

test "the net closes, with every edge shared by two triangles" {
  var edges = Set<(Int, Int)>()
  for triangles in mesh.faces {
    for triangle in triangles {
      (a, b, c) = (triangle.a.point, triangle.b.point, triangle.c.point)
      for edge in [(a, b), (b, c), (c, a)] { edges.add(edge) }
    }
  }

  expect edges.size == 6 * 12 * 12 * 2 * 3
  for (from, to) in edges { expect edges.has((to, from)) }
}

test "a cube is two units wide, and its faces look along the axes" {
  cube = Shape.cube()
  for face in Face.all {
    expect cube.reach(outward(face)).is_near(1.0, 1e-9)
    expect (cube.normal_of(face) - outward(face)).length() < 1e-9
  }

  // The flat parts hold 6.272, the edges' 16-sided prisms 1.157, and the faceted corners 0.106.
  expect cube_volume.is_near(7.535, 0.001)
}

test "molding puts back the volume and the middle" {
  shape = Shape.molded_from(mesh.cube.map(point => point * 3.0 + vec3(5.0, 0.0, -2.0)))
    else panic("it's only a larger cube")
  for i, point in shape.points { expect (point - mesh.cube[i]).length() < 1e-9 }
}

test "a die can't be mirrored, flattened, torn or short of a point" {
  expect Shape.of(mesh.cube.map(point => vec3(-point.x, point.y, point.z))) is none
  expect Shape.molded_from(mesh.cube.map(point => vec3(point.x, point.y, point.z * 0.1))) is none
  expect Shape.of(mesh.cube[1..].list()) is none

  var torn = mesh.cube
  torn[40].x = F64.nan()
  expect Shape.of(torn) is none
}

test "a face can't be pinched away to a point" {
  spire = mesh.cube.map(point => {
    width = 0.6 - 0.45 * point.z
    vec3(point.x * width, point.y * width, point.z)
  })

  expect Shape.molded_from(spire) is none
}

// A cube whose top is narrowed until that face has this area.
fn with_top_of(area: F64) -> List<Vector> {
  var low = 0.2, high = 1.0, points = mesh.cube
  for _ in 0..20 {
    width = (low + high) / 2.0
    points = mesh.cube.map(point => {
      scale = width + (1.0 - width) * min(1.0, 1.0 - point.z)
      vec3(point.x * scale, point.y * scale, point.z)
    })

    var total = 0.0
    for triangle in mesh.faces[Int(Face.top)] { total += triangle.facing(points).length() }
    if total < area { low = width } else { high = width }
  }

  points
}

test "a face can shrink to an area of 0.8, and no further" {
  expect Shape.of(with_top_of(0.81)) is not none
  expect Shape.of(with_top_of(0.79)) is none
}

test "a point can't be dragged past its neighbor, which would fold its face over" {
  face = each(Face.all)
  at = mesh.cube.find_where(point => (point - outward(face)).length() < 1e-9)
    else panic("a face has a middle")
  sideways = outward(Face.all[(Int(face) + 2) % 6])

  // The neighbor is 0.175 away.
  var points = mesh.cube
  points[at] = outward(face) + sideways * 0.15
  expect Shape.of(points) is not none
  points[at] = outward(face) + sideways * 0.2
  expect Shape.of(points) is none
}
