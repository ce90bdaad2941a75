import extra/space
import ../putty/mesh { outward }
import ../putty/molding { pinched }
import ../putty/shape { Shape }
import ./numerals { distance_to_numeral }

// This looks straight down from far away, and one unit is 50 pixels.
const overhead: Camera = Camera(90.0, 1000.0, 50.0, vec2(0.0, 0.0))

fn Sprite.pixel(self, spot: Spot) -> List<u8> {
  at = (spot.y.round().to_int_clamped() - @top) * @width + spot.x.round().to_int_clamped() - @left
  @pixels[at * 4..at * 4 + 4].list()
}

// Only cream ink has this much red and blue together, and only cocoa this little red and blue.
fn is_ink(pixel: [u8]) -> Bool {
  min(pixel[0], pixel[2]) > 190 or max(pixel[0], pixel[2]) < 110
}

// The numbers whose strokes match the ink on a face that's turned toward the camera.
fn read(die: Die, shape: Shape, face: Face) -> List<Int> {
  turn = space.Quat.rotation_between(outward(face), overhead.back) else panic("both are units")
  points = shape.points.map(point => turn.rotate(point))
  sprite = sprite_of(die, points, overhead)
  List.filled_by(9, at => at + 1).filter(number => mesh.faces[Int(face)].all(triangle => {
    corner = triangle.a
    distance = distance_to_numeral(number, corner.across, corner.up)
    is_unclear = 0.05 < distance < 0.13 or max(corner.across.abs(), corner.up.abs()) > 0.6
    is_unclear or is_ink(sprite.pixel(overhead.project(points[corner.point]))) == (distance <= 0.05)
  }))
}

test "every face shows its own number, on a cube and on a wedge" {
  wedge = pinched(Shape.cube(), :top, vec3(0.8, 0.0, 1.0), 0.6)
  for shape in [Shape.cube(), wedge] {
    expect Face.all.flat_map(face => read(:coral, shape, face)) == [2, 2, 4, 4, 9, 9]
    expect Face.all.flat_map(face => read(:honey, shape, face)) == [1, 1, 6, 6, 8, 8]
    expect Face.all.flat_map(face => read(:sky, shape, face)) == [3, 3, 5, 5, 7, 7]
  }
}

test "a sprite is solid where the die is, and clear past its rounded corners" {
  sprite = sprite_of(:sky, Shape.cube().points, overhead)
  expect sprite.width <= 103 and sprite.height <= 103
  for y in -44..=44 {
    for x in -44..=44 { expect sprite.pixel(vec2(F64(x), F64(y)))[3] == 255 }
  }

  expect sprite.pixel(vec2(49.0, 49.0))[3] == 0
}

test "a numeral is upright and not mirrored" {
  // A 7 has a bar along its top, and its stem starts at the right of that.
  sprite = sprite_of(:sky, Shape.cube().points, overhead)
  expect is_ink(sprite.pixel(vec2(-12.0, -22.0))) and not is_ink(sprite.pixel(vec2(12.0, 22.0)))
  expect is_ink(sprite.pixel(vec2(10.0, -12.0))) and not is_ink(sprite.pixel(vec2(-10.0, -12.0)))
}
