// Paints a die pixel by pixel, since a canvas can't shade a smooth surface or bend a numeral.
import vectors { vec2, vec3 }
import ../putty/mesh { Corner, Triangle, Vector, mesh, normals_of }
import ../rules/dice { Die, Face }
import ./camera { Camera, Spot }
import ./clay { color_of }

// A patch of the camera's picture, with four bytes for each pixel: red, green, blue and alpha.
pub data Sprite { left: Int, top: Int, width: Size, height: Size, pixels: List<u8> }

// A point of the die as the camera sees it.
data Seen { spot: Spot, nearness: F64, normal: Vector }

// `points` are the die's, where they are in the world.
export fn sprite_of(die: Die, points: [Vector], camera: Camera) -> Sprite {
  spots = points.map(point => camera.project(point))
  var low = spots[0], high = spots[0]
  for spot in spots { (low, high) = (low.min(spot), high.max(spot)) }
  corner = low.map(length => length.floor())
  width = (high.x - corner.x).to_int_clamped(0, 4000) + 1
  height = (high.y - corner.y).to_int_clamped(0, 4000) + 1

  normals = normals_of(points)
  seen = List.filled_by(points.size, at => Seen {
    spot: spots[at] - corner,
    nearness: points[at].dot(camera.back),
    normal: vec3(normals[at].x, normals[at].dot(camera.up), normals[at].dot(camera.back)),
  })

  var easel = Easel {
    sprite: Sprite {
      left: corner.x.to_int_clamped(),
      top: corner.y.to_int_clamped(),
      width,
      height,
      pixels: List.filled(width * height * 4, u8(0)),
    },
    nearness: List.filled(width * height, F32(-1000.0)),
  }

  for face in Face.all {
    for triangle in mesh.faces[Int(face)] { easel.paint(triangle, seen, die, die.number_on(face)) }
  }

  take easel.sprite
}

// A sprite that's being painted, with how near the camera each of its pixels is so far.
type Easel { sprite: Sprite, nearness: List<F32> }

fn Easel.paint(edit self, triangle: Triangle, seen: [Seen], die: Die, number: Int) {
  (a, b, c) = (seen[triangle.a.point], seen[triangle.b.point], seen[triangle.c.point])

  // The picture's y points down, so a triangle that faces the camera has a negative area.
  area = (b.spot - a.spot).cross(c.spot - a.spot)
  if area >= 0.0 { return }

  (low, high) = (a.spot.min(b.spot).min(c.spot), a.spot.max(b.spot).max(c.spot))
  for y in low.y.ceil().to_int_clamped(0)..=high.y.to_int_clamped(0, @sprite.height - 1) {
    for x in low.x.ceil().to_int_clamped(0)..=high.x.to_int_clamped(0, @sprite.width - 1) {
      pixel = vec2(F64(x), F64(y))
      of_a = (b.spot - pixel).cross(c.spot - pixel) / area
      of_b = (c.spot - pixel).cross(a.spot - pixel) / area
      of_c = 1.0 - of_a - of_b
      if of_a < -1e-9 or of_b < -1e-9 or of_c < -1e-9 { continue }

      at = y * @sprite.width + x
      nearness = F32(a.nearness * of_a + b.nearness * of_b + c.nearness * of_c)
      if nearness <= @nearness[at] { continue }

      @nearness[at] = nearness
      normal = a.normal * of_a + b.normal * of_b + c.normal * of_c
      place =
        place_of(triangle.a) * of_a + place_of(triangle.b) * of_b + place_of(triangle.c) * of_c
      @sprite.set(at, color_of(die, number, place, normal / normal.length()))
    }
  }
}

fn place_of(corner: Corner) -> Spot { vec2(corner.across, corner.up) }

fn Sprite.set(edit self, at: Int, color: Vector) {
  @pixels[at * 4] = u8(color.x.to_int_clamped(0, 255))
  @pixels[at * 4 + 1] = u8(color.y.to_int_clamped(0, 255))
  @pixels[at * 4 + 2] = u8(color.z.to_int_clamped(0, 255))
  @pixels[at * 4 + 3] = 255
}
