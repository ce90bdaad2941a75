import ../putty/molding { patted, pinched, thumbed }
import ../putty/shape { Shape }
import ../rules/dice { Die, Face }
import ../rules/tally { Tally }
import ./body { Turn }
import ./helpers { play_with, throw_at }
import ./tray { hurl_speed, toss_speed }

const up = vec3(0.0, 0.0, 1.0)

// How often a shape lands on each face, and last how often it's cocked.
fn outcomes(shape: Shape, throws: Size) -> [Int; 7] {
  solid = Solid.of(shape)
  var rng = random.new(1), counts = [0; 7]
  for _ in 0..throws {
    match throw_copy(solid, edit rng) {
      :on(face) => counts[Int(face)] += 1
      :cocked => counts[6] += 1
    }
  }

  counts
}

test "a cube is fair, and is hardly ever cocked" {
  counts = outcomes(Shape.cube(), 1200)

  // Each count should be 200, with a standard deviation of 13.
  expect counts[..6].all(count => 160 <= count <= 240)
  expect counts[6] <= 6
}

test "a slab lands on its broad faces, and a bar never on its ends" {
  slab = outcomes(pinched(Shape.cube(), :top, up, 0.65), 200)
  expect slab[4] + slab[5] >= 190 and slab[4] >= 70 and slab[5] >= 70
  bar = outcomes(pinched(Shape.cube(), :top, up, -0.8), 200)
  expect bar[4] + bar[5] == 0 and bar[..4].all(count => count >= 30)
}

test "a wedge can stand on its thick end, but not on its thin one" {
  wedge = outcomes(pinched(Shape.cube(), :top, vec3(0.8, 0.0, 1.0), 0.7), 200)

  // One this sharp shows mostly its sloping faces when it does, so it's cocked.
  expect wedge[0] == 0 and wedge[1] == 0 and wedge[6] >= 15

  blunt = outcomes(pinched(Shape.cube(), :top, vec3(0.8, 0.0, 1.0), 0.45), 200)
  expect blunt[1] >= 15 and blunt[6] <= 5
}

test "a die can't lie on a face that has a large lump" {
  expect outcomes(thumbed(Shape.cube(), up, up), 200)[4] == 0
}

test "each die of a round is thrown with its own shape, and the seed decides the rest" {
  cube = Solid.of(Shape.cube())
  solids = [cube, Solid.of(pinched(Shape.cube(), :top, up, 0.9)), cube]
  rounds = throw_rounds(solids, 20, 7)
  on_top = Die.all.map(die => rounds.count(round => round.of(die) is some(:on(:top | :bottom))))
  expect on_top[0] < 14 and on_top[1] == 20 and on_top[2] < 14
  expect rounds == throw_rounds(solids, 20, 7)
  expect rounds != throw_rounds(solids, 20, 8)
}

test "a cube's inertia is a little under a box's, the same about every axis" {
  inverse = Solid.of(Shape.cube()).inverse_inertia
  for moment in [inverse.x.x, inverse.y.y, inverse.z.z] { expect 0.6 < 1.0 / moment < 2.0 / 3.0 }
  expect inverse.x.y.abs() < 1e-9
}

test "a copy that's still moving after six seconds is cocked" {
  solid = Solid.of(Shape.cube())
  var body = Body { position: up * 5000.0, turn: Turn.identity() }
  body.roll_out(solid)

  // It has been falling all along, and gains a speed of 70 in each second.
  expect (body.velocity.z / -70.0).is_near(6.0, 0.005)
  expect body.landing(solid) == :cocked
}

fn patted_cube(times: Int) -> Shape {
  var shape = Shape.cube()
  for _ in 0..times { shape = patted(shape, 2) }
  shape
}

// Of the landings that count, the percentage that are on the top or the bottom.
fn upright_share(rounds: [Round]) -> F64 {
  landings = rounds.flat_map(round => round.landings.list())
  upright = landings.count(landing => landing is some(:on(:top | :bottom)))
  100.0 * F64(upright) / F64(landings.count(landing => landing is some(:on(_))))
}

// README.md gives these figures. A share of 1,500 landings has a standard deviation of up to 1.3.
test "a squashed die leans the same way in the tray as its copies do, but less" {
  set_time_limit(120s)
  (shape, of_copies, in_tray) = match each(0..6) {
    0 => (Shape.cube(), 33.3, 33.3)
    1 => (patted_cube(3), 59.0, 48.0)
    2 => (patted_cube(5), 74.0, 57.0)
    3 => (patted_cube(10), 92.0, 81.0)
    4 => (pinched(Shape.cube(), :top, up, -0.2), 10.0, 20.0)
    else => (pinched(Shape.cube(), :top, vec3(0.8, 0.0, 1.0), 0.45), 68.0, 58.0)
  }

  var play = play_with([shape; 3], 1), tosses = List<Round>()
  for _ in 0..500 { tosses.push(throw_at(edit play, toss_speed)) }
  expect upright_share(tosses).is_near(in_tray, 4.0)
  expect upright_share(throw_rounds([Solid.of(shape); 3], 500, 1)).is_near(of_copies, 4.0)
}

fn tally_of(rounds: [Round]) -> Tally {
  var tally = Tally()
  for round in rounds { tally.record(round) }
  tally
}

// The copies come in batches, as they do on the page.
fn copies_of(shapes: [Shape], batches: Size) -> Tally {
  solids = shapes.map(shape => Solid.of(shape))
  tally_of(List.filled_by(batches, seed => throw_rounds(solids, 50, seed)).flat_map(batch => batch))
}

fn tosses_of(shapes: [Shape], count: Size) -> Tally {
  var play = play_with(shapes, 1000), rounds = List<Round>()
  for _ in 0..count { rounds.push(throw_at(edit play, toss_speed)) }
  tally_of(rounds)
}

// Each share is a part and a whole. They have to be within `points` of each other, unless there are
// so few throws that three standard deviations of luck come to more.
fn expect_close(foretold: (Int, Int), tossed: (Int, Int), points: F64) {
  luck = 150.0 * (1.0 / F64(foretold.1) + 1.0 / F64(tossed.1)).sqrt()
  expect share_of(foretold.0, foretold.1).is_near(share_of(tossed.0, tossed.1), max(points, luck))
}

fn share_of(part: Int, whole: Int) -> F64 { 100.0 * F64(part) / F64(whole) }

type Kind = slab | bar | wedge | lump | battered

// Slabs and bars are drawn mild, since an extreme one lands the same way however it's thrown.
fn drawn(kind: Kind, edit rng: Rng) -> Shape {
  (cube, face, amount) = (Shape.cube(), Face.all[rng.below(6)], rng.float())
  spot = cube.points[rng.below(cube.points.size)]
  match kind {
    :slab => pinched(cube, face, up * 0.0, 0.1 + 0.3 * amount)
    :bar => pinched(cube, face, up * 0.0, -0.1 - 0.4 * amount)
    :wedge => pinched(cube, face, vec3(0.8, 0.8, 0.8), 0.3 + 0.4 * amount)
    :lump => thumbed(cube, spot, spot * (0.3 + 0.5 * amount))
    :battered => {
      var play = play_with([cube; 3], rng.below(1000))
      for _ in 0..4 { _ = throw_at(edit play, hurl_speed) }
      play.shapes[0].value
    }
  }
}

// Each kind of shape takes each die's place once, since the three leave the hand differently.
test "the copies foretell Toss, to four points for a number and three for an arrow" {
  set_time_limit(300s)
  first = each(0..5)
  var rng = random.new(first), shapes = List<Shape>()
  for at in 0..3 { shapes.push(drawn(Kind.all[(first + at) % 5], edit rng)) }

  (copies, tosses) = (copies_of(shapes, 80), tosses_of(shapes, 6000))
  for die in Die.all {
    (foretold, tossed) = (copies.landings_of(die), tosses.landings_of(die))
    for axis, count in foretold.shown {
      expect_close((count, foretold.counted()), (tossed.shown[axis], tossed.counted()), 4.0)
    }

    (arrow, record) = (copies.duel_of(die), tosses.duel_of(die))
    expect_close((arrow.wins, arrow.counted()), (record.wins, record.counted()), 3.0)
  }
}
