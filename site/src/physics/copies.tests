import ../putty/molding { patted, pinched, thumbed }
import ../putty/shape { Shape }
import ../rules/dice { Die }
import ./body { Turn }
import ./helpers { play_with, throw_at }
import ./tray { toss_speed }

const up = vec3(0.0, 0.0, 1.0)

// How often a shape lands on each face, and last how often it's cocked.
fn outcomes(shape: Shape, throws: Size) -> [Int; 7] {
  solid = Solid.of(shape)
  var rng = random.new(1), counts = [0; 7]
  for _ in 0..throws {
    match throw_copy(solid, edit rng) {
      :on(face) => counts[Int(face)] += 1
      :cocked => counts[6] += 1
    }
  }

  counts
}

test "a cube is fair, and is hardly ever cocked" {
  counts = outcomes(Shape.cube(), 1200)

  // Each count should be 200, with a standard deviation of 13.
  expect counts[..6].all(count => 160 <= count <= 240)
  expect counts[6] <= 6
}

test "a slab lands on its broad faces, and a bar never on its ends" {
  slab = outcomes(pinched(Shape.cube(), :top, up, 0.65), 200)
  expect slab[4] + slab[5] >= 190 and slab[4] >= 70 and slab[5] >= 70
  bar = outcomes(pinched(Shape.cube(), :top, up, -0.8), 200)
  expect bar[4] + bar[5] == 0 and bar[..4].all(count => count >= 30)
}

test "a wedge can stand on its thick end, but not on its thin one" {
  wedge = outcomes(pinched(Shape.cube(), :top, vec3(0.8, 0.0, 1.0), 0.7), 200)

  // One this sharp shows mostly its sloping faces when it does, so it's cocked.
  expect wedge[0] == 0 and wedge[1] == 0 and wedge[6] >= 15

  blunt = outcomes(pinched(Shape.cube(), :top, vec3(0.8, 0.0, 1.0), 0.45), 200)
  expect blunt[1] >= 15 and blunt[6] <= 5
}

test "a die can't lie on a face that has a large lump" {
  expect outcomes(thumbed(Shape.cube(), up, up), 200)[4] == 0
}

test "each die of a round is thrown with its own shape, and the seed decides the rest" {
  cube = Solid.of(Shape.cube())
  solids = [cube, Solid.of(pinched(Shape.cube(), :top, up, 0.9)), cube]
  rounds = throw_rounds(solids, 20, 7)
  on_top = Die.all.map(die => rounds.count(round => round.of(die) is some(:on(:top | :bottom))))
  expect on_top[0] < 14 and on_top[1] == 20 and on_top[2] < 14
  expect rounds == throw_rounds(solids, 20, 7)
  expect rounds != throw_rounds(solids, 20, 8)
}

test "a cube's inertia is a little under a box's, the same about every axis" {
  inverse = Solid.of(Shape.cube()).inverse_inertia
  for moment in [inverse.x.x, inverse.y.y, inverse.z.z] { expect 0.6 < 1.0 / moment < 2.0 / 3.0 }
  expect inverse.x.y.abs() < 1e-9
}

test "a copy that's still moving after six seconds is cocked" {
  solid = Solid.of(Shape.cube())
  var body = Body { position: up * 5000.0, turn: Turn.identity() }
  body.roll_out(solid)

  // It has been falling all along, and gains a speed of 70 in each second.
  expect (body.velocity.z / -70.0).is_near(6.0, 0.005)
  expect body.landing(solid) == :cocked
}

fn patted_cube(times: Int) -> Shape {
  var shape = Shape.cube()
  for _ in 0..times { shape = patted(shape, 2) }
  shape
}

// Of the landings that count, the percentage that are on the top or the bottom.
fn upright_share(rounds: [Round]) -> F64 {
  landings = rounds.flat_map(round => round.landings.list())
  upright = landings.count(landing => landing is some(:on(:top | :bottom)))
  100.0 * F64(upright) / F64(landings.count(landing => landing is some(:on(_))))
}

// README.md gives these figures. A share of 1,500 landings has a standard deviation of up to 1.3.
test "a squashed die leans the same way in the tray as its copies do, but less" {
  set_time_limit(120s)
  (shape, of_copies, in_tray) = match each(0..6) {
    0 => (Shape.cube(), 33.3, 33.3)
    1 => (patted_cube(3), 59.0, 48.0)
    2 => (patted_cube(5), 74.0, 57.0)
    3 => (patted_cube(10), 92.0, 81.0)
    4 => (pinched(Shape.cube(), :top, up, -0.2), 10.0, 20.0)
    else => (pinched(Shape.cube(), :top, vec3(0.8, 0.0, 1.0), 0.45), 68.0, 58.0)
  }

  var play = play_with([shape; 3], 1), tosses = List<Round>()
  for _ in 0..500 { tosses.push(throw_at(edit play, toss_speed)) }
  expect upright_share(tosses).is_near(in_tray, 4.0)
  expect upright_share(throw_rounds([Solid.of(shape); 3], 500, 1)).is_near(of_copies, 4.0)
}
