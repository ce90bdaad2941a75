import vectors { vec3 }
import ../putty/molding { pinched, thumbed }
import ../rules/dice { Die, Face }
import ../rules/tally { Tally }
import ./helpers { pats, play_with, throw_at }
import ./solid { Solid }
import ./tray { hurl_speed }

const up = vec3(0.0, 0.0, 1.0)

// How often a shape lands on each face beside two cubes, and last how often it's cocked.
fn outcomes(shape: Shape, throws: Size) -> [Int; 7] {
  var counts = [0; 7]
  for round in throw_rounds([shape.points, Shape.cube().points, Shape.cube().points], throws, 1) {
    match round.of(:coral) else panic("every die is thrown") {
      :on(face) => counts[Int(face)] += 1
      :cocked(_) => counts[6] += 1
    }
  }

  counts
}

test "a cube is fair, and is hardly ever cocked" {
  counts = outcomes(Shape.cube(), 1200)

  // Each count should be 200, with a standard deviation of 13.
  expect counts[..6].all(count => 160 <= count <= 240)
  expect counts[6] <= 6
}

test "a slab lands on its broad faces, and a bar seldom on its ends" {
  slab = outcomes(pinched(Shape.cube(), :top, up, 0.65), 200)
  expect slab[4] + slab[5] >= 190 and slab[4] >= 70 and slab[5] >= 70
  bar = outcomes(pinched(Shape.cube(), :top, up, -0.8), 200)
  expect bar[4] + bar[5] <= 5 and bar[..4].all(count => count >= 30)
}

test "a wedge can stand on its thick end, but not on its thin one" {
  wedge = outcomes(pinched(Shape.cube(), :top, vec3(0.8, 0.0, 1.0), 0.7), 200)

  // One this sharp shows mostly its sloping faces when it does, so it's cocked.
  expect wedge[0] == 0 and wedge[1] == 0 and wedge[6] >= 15

  blunt = outcomes(pinched(Shape.cube(), :top, vec3(0.8, 0.0, 1.0), 0.45), 200)
  expect blunt[1] >= 15 and blunt[6] <= 5
}

test "a die can't lie on a face that has a large lump" {
  expect outcomes(thumbed(Shape.cube(), up, up), 200)[4] == 0
}

test "each die of a round is thrown with its own shape, and the seed decides the rest" {
  cube = Shape.cube().points
  dice = [cube, pinched(Shape.cube(), :top, up, 0.9).points, cube]
  rounds = throw_rounds(dice, 20, 7)
  on_top = Die.all.map(die => rounds.count(round => round.of(die) is some(:on(:top | :bottom))))
  expect on_top[0] < 14 and on_top[1] == 20 and on_top[2] < 14
  expect rounds == throw_rounds(dice, 20, 7)
  expect rounds != throw_rounds(dice, 20, 8)
}

test "a cube's inertia is a little under a box's, the same about every axis" {
  inverse = Solid.of(Shape.cube()).inverse_inertia
  for moment in [inverse.x.x, inverse.y.y, inverse.z.z] { expect 0.6 < 1.0 / moment < 2.0 / 3.0 }
  expect inverse.x.y.abs() < 1e-9
}

fn tally_of(rounds: [Round]) -> Tally {
  var tally = Tally()
  for round in rounds { tally.record(round) }
  tally
}

// The copies come in batches, as they do on the page.
fn copies_of(shapes: [Shape], batches: Size) -> Tally {
  dice = shapes.map(shape => shape.points)
  tally_of(List.filled_by(batches, seed => throw_rounds(dice, 50, seed)).flat_map(batch => batch))
}

fn tosses_of(shapes: [Shape], count: Size) -> Tally {
  var play = play_with(shapes, 1000), rounds = List<Round>()
  for _ in 0..count { rounds.push(throw_at(edit play, toss_speed)) }
  tally_of(rounds)
}

// Each share is a part and a whole. They have to be within `points` of each other, unless there are
// so few throws that three standard deviations of luck come to more.
fn expect_close(foretold: (Int, Int), tossed: (Int, Int), points: F64) {
  luck = 150.0 * (1.0 / F64(foretold.1) + 1.0 / F64(tossed.1)).sqrt()
  expect share_of(foretold.0, foretold.1).is_near(share_of(tossed.0, tossed.1), max(points, luck))
}

fn share_of(part: Int, whole: Int) -> F64 { 100.0 * F64(part) / F64(whole) }

type Kind = slab | bar | wedge | lump | battered

// Slabs and bars are drawn mild, since an extreme one lands the same way however it's thrown.
fn drawn(kind: Kind, edit rng: Rng) -> Shape {
  (cube, face, amount) = (Shape.cube(), Face.all[rng.below(6)], rng.float())
  spot = cube.points[rng.below(cube.points.size)]
  match kind {
    :slab => pinched(cube, face, up * 0.0, 0.1 + 0.3 * amount)
    :bar => pinched(cube, face, up * 0.0, -0.1 - 0.4 * amount)
    :wedge => pinched(cube, face, vec3(0.8, 0.8, 0.8), 0.3 + 0.4 * amount)
    :lump => thumbed(cube, spot, spot * (0.3 + 0.5 * amount))
    :battered => {
      var play = play_with([cube; 3], rng.below(1000))
      for _ in 0..4 { _ = throw_at(edit play, hurl_speed) }
      play.shapes[0].value
    }
  }
}

// Each kind of shape takes each die's place once, since the three leave the hand differently.
test "the copies foretell Toss, to four points for a number and three for an arrow" {
  set_time_limit(300s)
  first = each(0..5)
  var rng = random.new(first), shapes = List<Shape>()
  for at in 0..3 { shapes.push(drawn(Kind.all[(first + at) % 5], edit rng)) }

  (copies, tosses) = (copies_of(shapes, 80), tosses_of(shapes, 6000))
  for die in Die.all {
    (foretold, tossed) = (copies.landings_of(die), tosses.landings_of(die))
    for axis, count in foretold.shown {
      expect_close((count, foretold.counted()), (tossed.shown[axis], tossed.counted()), 4.0)
    }

    (arrow, record) = (copies.duel_of(die), tosses.duel_of(die))
    expect_close((arrow.wins, arrow.counted()), (record.wins, record.counted()), 3.0)
  }
}

test "with the same luck, the copies land exactly as tosses do" {
  var rng = random.new(each(0..3))
  shapes = List.filled_by(3, _ => drawn(Kind.all[rng.below(5)], edit rng))
  var play = play_with(shapes, 7)
  for round in throw_rounds(shapes.map(shape => shape.points), 50, 7) {
    expect round == throw_at(edit play, toss_speed)
  }
}

// The percentage of its bouts that a die wins against the next.
fn arrow_of(tally: Tally, die: Die) -> F64 {
  share_of(tally.duel_of(die).wins, tally.duel_of(die).counted())
}

test "the arrows of patted dice are the ones that 4,000 tosses were seen to give" {
  set_time_limit(120s)
  (coral, honey, arrows) = each(
    ([3, 0, 0], [0, 0, 0], [52.0, 55.6, 64.0]),
    ([0, 0, 0], [0, 0, 4], [50.0, 64.0, 55.6]),
    ([10, 0, 0], [0, 0, 0], [39.0, 56.0, 87.0]),
  )

  copies = copies_of([pats(coral), pats(honey), Shape.cube()], 80)
  for die in Die.all { expect arrow_of(copies, die).is_near(arrows[Int(die)], 3.0) }
}

// README.md gives these figures, which are from 12,000 tosses or more.
test "the same pats load Sky more than Coral, as they do under Toss" {
  set_time_limit(120s)
  (count, coral, sky) = each((3, 47.5, 52.0), (5, 58.0, 64.0), (10, 81.0, 87.0))
  shape = pats([0, 0, count])
  copies = copies_of([shape, Shape.cube(), shape], 80)
  for (die, share) in [(Die.coral, coral), (Die.sky, sky)] {
    landings = copies.landings_of(die)
    expect share_of(landings.shown[2], landings.counted()).is_near(share, 3.0)
  }
}

test "after ten pats each, Toss shows those numbers 82%, 75% and 87% of the time" {
  set_time_limit(120s)
  tosses = tosses_of([pats([10, 0, 0]), pats([0, 10, 0]), pats([0, 0, 10])], 3000)
  for at, share in [82.0, 75.0, 87.0] {
    landings = tosses.landings_of(Die.all[at])
    expect share_of(landings.shown[at], landings.counted()).is_near(share, 3.0)
  }

  expect (100.0 - arrow_of(tosses, :honey)).is_near(78.0, 3.0)
}
