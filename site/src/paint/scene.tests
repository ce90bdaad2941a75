import ../physics/helpers { play_with, throw_at }
import ../physics/tray { hurl_speed, toss_speed }
import ../putty/mesh { mesh }
import ../putty/molding { pinched }
import ../rules/dice { Face }

const up = vec3(0.0, 0.0, 1.0)

// The way that a face looks in a drawing.
fn facing_of(points: [Vector], face: Face) -> Vector {
  var total = Vector.zero()
  for triangle in mesh.faces[Int(face)] { total += triangle.facing(points) }
  total.normalize_or_zero()
}

test "a die is drawn where it lies, with the face that it's counted for on the felt" {
  cube = Shape.cube()
  shapes = [cube, pinched(cube, :top, up, 0.4), pinched(cube, :top, vec3(0.8, 0.0, 1.0), 0.6)]
  var play = play_with(shapes, each(0..4)), counted = 0
  for speed in [toss_speed, toss_speed, hurl_speed, toss_speed] {
    round = throw_at(edit play, speed)
    for at, piece in play.tray.pieces {
      shape = play.shapes[at].value
      drawn = points_of(piece, shape)

      // A die sinks a little into the felt, and may have some jiggle left.
      for index, point in shape.points {
        expect (drawn[index] - piece.body.to_world(point)).length() < 0.1
      }

      some(:on(face)) = round.landings[at] else continue
      expect Face.all.min_by(other => facing_of(drawn, other).z) == face
      counted += 1
    }
  }

  expect counted >= 8
}
