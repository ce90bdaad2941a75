import vectors { vec3 }
import ../physics/copies { throw_rounds }
import ../physics/helpers { pats }
import ../putty/molding { thumbed }
import ../putty/shape { Shape }
import ./dice { Face }
import ./landing { Landing, Reason }
import ./standing { bouts_wanted }
import ./tally { Round }

// The puzzles that three shapes solve. To save time, this counts each of 1,000 rounds four times.
fn solved_by(shapes: [Shape; 3], rounds: Int = bouts_wanted) -> List<Puzzle> {
  var game = Game([Frozen.of(shapes[0]), Frozen.of(shapes[1]), Frozen.of(shapes[2])])
  thrown = throw_rounds(shapes.map(shape => shape.points), 1000, 1)
  for at in 0..rounds { game.record(:copies, game.editions, thrown[at % 1000]) }
  Puzzle.all.filter(puzzle => puzzle.is_solved_by(game))
}

test "cubes solve nothing" {
  set_time_limit(120s)
  expect solved_by([Shape.cube(); 3]) == []
}

test "a slab is loaded, but only once all of its copies have been thrown" {
  set_time_limit(120s)
  shapes = [Shape.cube(), pats([0, 0, 18]), Shape.cube()]

  // This Honey beats both, but it's no longer a cube.
  expect solved_by([pats([0, 3, 0]), shapes[1], shapes[2]]) == [:loaded]
  expect solved_by(shapes, rounds: bouts_wanted - 1) == []
}

test "Kingmaker can be solved" {
  set_time_limit(120s)
  expect solved_by([pats([10, 0, 0]), Shape.cube(), Shape.cube()]) == [:kingmaker]
}

test "up to ten pats on Sky's 7s solve nothing" {
  set_time_limit(120s)
  expect solved_by([Shape.cube(), Shape.cube(), pats([0, 0, each(3, 5, 10)])]) == []
}

test "On the fence can be solved" {
  set_time_limit(120s)
  corner = vec3(0.87, 0.87, 0.87)
  once = thumbed(Shape.cube(), corner, corner * -0.6)
  twice = thumbed(once, -corner, corner * 0.6)
  expect solved_by([once, Shape.cube(), Shape.cube()]) == []
  expect solved_by([twice, Shape.cube(), Shape.cube()]) == [:on_the_fence]
}

test "About turn can be solved" {
  set_time_limit(120s)
  expect solved_by([pats([0, 20, 0]), pats([8, 10, 0]), pats([10, 0, 8])]) == [:loaded, :about_turn]
}

test "Tight circle can be solved" {
  set_time_limit(120s)
  expect solved_by([pats([0, 2, 2]), pats([2, 2, 0]), pats([0, 20, 0])]) == [:loaded, :tight_circle]
}

// The puzzles that cubes solve if their copies land like this. Each row is a count of rounds, and
// the numbers that Coral, Honey and Sky show in them, with 0 for cocked.
fn solved_with(rows: [(Int, [Int; 3])]) -> List<Puzzle> {
  var game = Game([Frozen.of(Shape.cube()); 3])
  for (count, numbers) in rows {
    var round = Round { landings: [none, none, none] }
    for die in Die.all { round.landings[Int(die)] = showing(die, numbers[Int(die)]) }
    for _ in 0..count { game.record(:copies, game.editions, round) }
  }

  Puzzle.all.filter(puzzle => puzzle.is_solved_by(game))
}

fn showing(die: Die, number: Int) -> Landing {
  face =
    Face.all.first_where(face => die.number_on(face) == number) else return :cocked(:no_face_down)
  :on(face)
}

test "Loaded takes a number that the page shows at 90%, leaving out cocked throws" {
  expect Puzzle.loaded.goal.contains(" 90% ")
  expect solved_with([(3580, [9, 1, 3]), (420, [2, 6, 5]), (400, [0, 0, 0])]) == [:loaded]
  expect solved_with([(3579, [9, 1, 3]), (421, [2, 6, 5])]) == []
}

// Coral is cocked this many times in 4,000 and shows 9 otherwise, while the others are fair.
fn solved_with_coral_cocked(count: Int) -> List<Puzzle> {
  solved_with([(count, [0, 1, 3]), (1334 - count, [9, 1, 3]), (1333, [9, 6, 5]), (1333, [9, 8, 7])])
}

test "Loaded takes that same die to be shown as 10% cocked or less" {
  expect Puzzle.loaded.goal.contains("cocked 10% of the time or less")
  expect percent(419, 4000) == 10 and solved_with_coral_cocked(419) == [:loaded]

  // It's no help that Honey and Sky are never cocked.
  expect percent(420, 4000) == 11 and solved_with_coral_cocked(420) == []
}

test "a die that's cocked 51% of the time, and shows 6 otherwise, isn't loaded" {
  expect solved_with([(2040, [9, 0, 3]), (980, [2, 6, 5]), (980, [4, 6, 7])]) == [:on_the_fence]
}

test "On the fence takes a die that the page shows as 50% cocked" {
  expect solved_with([(1980, [9, 0, 3]), (1010, [2, 1, 5]), (1010, [4, 6, 7])]) == [:on_the_fence]
  expect solved_with([(1979, [9, 0, 3]), (1011, [2, 1, 5]), (1010, [4, 6, 7])]) == []
}

test "On the fence counts every reason for being cocked, as its card says" {
  expect Puzzle.on_the_fence.goal.contains(" for any reason")
  reason = Reason.all[each(0..4)]
  var game = Game([Frozen.of(Shape.cube()); 3])
  round = Round { landings: [:on(:top), :cocked(reason), :on(:top)] }
  for _ in 0..bouts_wanted { game.record(:copies, game.editions, round) }
  expect Puzzle.on_the_fence.is_solved_by(game)
}

test "Tight circle takes three arrows that the page shows at 58%" {
  expect Puzzle.tight_circle.goal.contains(" 58% ")

  // One arrow loses in each row, and the other two win.
  rows = [[2, 6, 3], [4, 1, 5], [9, 8, 7]]
  weakest = each(0..3)
  (a, b, c) = (rows[weakest], rows[(weakest + 1) % 3], rows[(weakest + 2) % 3])
  expect solved_with([(1700, a), (1000, b), (1300, c)]) == [:tight_circle]
  expect solved_with([(1701, a), (1000, b), (1299, c)]) == []
}

test "dice that are always cocked are on the fence, and solve nothing else" {
  expect solved_with([(4000, [0, 0, 0])]) == [:on_the_fence]
}
