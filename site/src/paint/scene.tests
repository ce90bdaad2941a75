import random
import ../physics/body { Body, Turn, random_vector }
import ../physics/solid { Solid }
import ../physics/helpers { Play, play_with, random_turn, roll_out, throw_at }
import ../physics/tray { hurl_speed, toss_speed }
import ../putty/mesh { mesh }
import ../putty/molding { pinched, thumbed }
import ../rules/dice { Face }

const up = vec3(0.0, 0.0, 1.0)

// The way that a face looks in a drawing.
fn facing_of(points: [Vector], face: Face) -> Vector {
  var total = Vector.zero()
  for triangle in mesh.faces[Int(face)] { total += triangle.facing(points) }
  total.normalize_or_zero()
}

test "a die is drawn where it lies, with the face that it's counted for on the felt" {
  cube = Shape.cube()
  shapes = [cube, pinched(cube, :top, up, 0.4), pinched(cube, :top, vec3(0.8, 0.0, 1.0), 0.6)]
  var play = play_with(shapes, each(0..4)), counted = 0
  for speed in [toss_speed, toss_speed, hurl_speed, toss_speed] {
    round = throw_at(edit play, speed)
    for at, piece in play.tray.pieces {
      shape = play.shapes[at].value
      drawn = points_of(piece, shape)

      // A die sinks a little into the felt, and may have some jiggle left.
      for index, point in shape.points {
        expect (drawn[index] - piece.body.to_world(point)).length() < 0.1
      }

      some(:on(face)) = round.landings[at] else continue
      expect Face.all.min_by(other => facing_of(drawn, other).z) == face
      counted += 1
    }
  }

  expect counted >= 8
}

// A slow, plain look at a drawing from straight above, in which what's on top hides what's under
// it. It counts the spots of a fine grid at which each number's faces are seen.
fn seen_from_above(points: [Vector]) -> List<Int> {
  grid = points.map(point => point * 25.0)
  var highest = Map<(Int, Int), (F64, Int)>()
  for face in Face.all {
    for triangle in mesh.faces[Int(face)] {
      (a, b, c) = (grid[triangle.a.point], grid[triangle.b.point], grid[triangle.c.point])
      (low, high, area) = (a.min(b).min(c), a.max(b).max(c), (b - a).cross(c - a).z)
      for y in low.y.ceil().to_int_clamped()..=high.y.floor().to_int_clamped() {
        for x in low.x.ceil().to_int_clamped()..=high.x.floor().to_int_clamped() {
          spot = vec3(F64(x), F64(y), 0.0)
          shares = [(b, c), (c, a), (a, b)].map(((p, q)) => (p - spot).cross(q - spot).z / area)
          if not shares.all(share => share >= 0.0) { continue }
          height = a.z * shares[0] + b.z * shares[1] + c.z * shares[2]
          edit best = highest.get_or_insert((x, y), (height, face.axis))
          if height > best.0 { best = (height, face.axis) }
        }
      }
    }
  }

  [0, 1, 2].map(axis => highest.count((_, top) => top.1 == axis))
}

// Tosses the dice, checks what each counted one shows, and returns how many counted.
fn toss_and_look(edit play: Play, tosses: Int) -> Int {
  var counted = 0
  for _ in 0..tosses {
    round = throw_at(edit play, toss_speed)
    for at, piece in play.tray.pieces {
      some(:on(face)) = round.landings[at] else continue
      seen = seen_from_above(points_of(piece, play.shapes[at].value))
      expect seen.max() == seen[face.axis]
      counted += 1
    }
  }

  counted
}

test "a battered die that counts shows more of its number than of any other" {
  set_time_limit(120s)
  var counted = 0
  for seed in 0..20 {
    var play = play_with([Shape.cube(); 3], seed)
    for _ in 0..6 { _ = throw_at(edit play, hurl_speed) }
    counted += toss_and_look(edit play, 10)
  }

  // Most of the 600 landings still count.
  expect counted >= 360
}

test "a die that's been pinched and thumbed at random shows its number too" {
  set_time_limit(120s)
  var counted = 0
  for seed in 0..8 {
    var rng = random.new(seed), shapes = [Shape.cube(); 3]
    for edit shape in shapes {
      for _ in 0..5 {
        grip = shape.points[rng.below(shape.points.size)]
        shape = pinched(shape, Face.all[rng.below(6)], grip, 0.3 * rng.normal())
        spot = shape.points[rng.below(shape.points.size)]
        shape = thumbed(shape, spot, random_vector(edit rng) * 0.5)
      }
    }

    var play = play_with(shapes, seed)
    counted += toss_and_look(edit play, 10)
  }

  // Most of the 240 landings still count.
  expect counted >= 180
}

test "a die is cocked if a lump of another number hangs over its top and hides it" {
  var shape = thumbed(Shape.cube(), vec3(0.9, 0.0, 0.9), vec3(-1.8, 0.1, 1.4))
  shape = thumbed(shape, vec3(-0.3, 1.0, 0.6), vec3(0.6, -0.4, -0.6))
  shape = thumbed(shape, vec3(0.6, 1.1, -0.5), vec3(-0.8, -0.7, 0.0))
  solid = Solid.of(shape)
  var body = Body { position: up * solid.reach(-up), turn: Turn.identity() }
  roll_out(edit body, solid)

  drawn = shape.points.map(point => body.to_world(point))
  seen = seen_from_above(drawn)
  expect body.is_still() and facing_of(drawn, :bottom).z < -0.95
  expect F64(seen[Face.right.axis]) > 1.2 * F64(seen[Face.bottom.axis])
  expect body.landing(solid) == :cocked(:showing_another)
}

test "the areas that a landing is judged by are those that are seen from above" {
  set_time_limit(120s)
  var rng = random.new(each(0..12)), shape = Shape.cube()
  for _ in 0..6 {
    spot = shape.points[rng.below(shape.points.size)]
    shape = thumbed(shape, spot, spot * rng.float() + random_vector(edit rng) * 0.8)
    for _ in 0..4 {
      turn = random_turn(edit rng)
      seen = seen_from_above(shape.points.map(point => turn.rotate(point)))

      // The grid has 625 spots to a unit of area, and a cube shows four units or more.
      for axis, area in Body { position: up, turn }.view(Solid.of(shape)) {
        expect area.is_near(F64(seen[axis]) / 625.0, 0.05)
      }
    }
  }
}
