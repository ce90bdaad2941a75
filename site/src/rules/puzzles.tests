import vectors { vec3 }
import ../physics/copies { throw_rounds }
import ../physics/solid { Solid }
import ../putty/molding { patted, thumbed }
import ../putty/shape { Shape }
import ./standing { bouts_wanted }

// A cube that's been patted this many times on each of its numbers, from its lowest up.
fn pats(counts: [Int; 3]) -> Shape {
  var shape = Shape.cube()
  for axis in 0..3 {
    for _ in 0..counts[axis] { shape = patted(shape, axis) }
  }

  shape
}

// The puzzles that three shapes solve. To save time, this counts each of 1,000 rounds four times.
fn solved_by(shapes: [Shape; 3], rounds: Int = bouts_wanted) -> List<Puzzle> {
  var game = Game([Frozen.of(shapes[0]), Frozen.of(shapes[1]), Frozen.of(shapes[2])])
  thrown = throw_rounds(shapes.map(shape => Solid.of(shape)), 1000, 1)
  for at in 0..rounds { game.record(:copies, game.editions, thrown[at % 1000]) }
  Puzzle.all.filter(puzzle => puzzle.is_solved_by(game))
}

test "cubes solve nothing" {
  set_time_limit(120s)
  expect solved_by([Shape.cube(); 3]) == []
}

test "a slab is loaded, but only once all of its copies have been thrown" {
  set_time_limit(120s)
  shapes = [Shape.cube(), pats([0, 0, 14]), Shape.cube()]

  // This Honey beats both, but it's no longer a cube.
  expect solved_by([pats([0, 3, 0]), shapes[1], shapes[2]]) == [:loaded]
  expect solved_by(shapes, rounds: bouts_wanted - 1) == []
}

test "Kingmaker can be solved" {
  set_time_limit(120s)
  expect solved_by([pats([5, 0, 0]), Shape.cube(), Shape.cube()]) == [:kingmaker]
}

test "On the fence can be solved" {
  set_time_limit(120s)
  corner = vec3(0.87, 0.87, 0.87)
  once = thumbed(Shape.cube(), corner, corner * -0.6)
  twice = thumbed(once, -corner, corner * 0.6)
  expect solved_by([once, Shape.cube(), Shape.cube()]) == []
  expect solved_by([twice, Shape.cube(), Shape.cube()]) == [:on_the_fence]
}

test "About turn can be solved" {
  set_time_limit(120s)
  expect solved_by([pats([0, 20, 0]), pats([8, 10, 0]), pats([10, 0, 8])]) == [:loaded, :about_turn]
}

test "Tight circle can be solved" {
  set_time_limit(120s)
  expect solved_by([pats([0, 1, 1]), pats([1, 1, 0]), pats([0, 20, 0])]) == [:loaded, :tight_circle]
}
