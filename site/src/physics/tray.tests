import ../putty/molding { knocked, pinched, thumbed }
import ../rules/dice { Face }
import ./helpers { play_with, press_for, random_turn, roll_out }
import ./stroke { Stroke }

const up = vec3(0.0, 0.0, 1.0)

fn tray_of(shape: Shape) -> Tray {
  frozen = Frozen.of(shape)
  Tray([frozen, frozen, frozen])
}

fn Tray.run(edit self, seconds: F64) -> List<Event> {
  var events = List<Event>()
  for _ in 0..(seconds / tick).to_int_clamped() { @advance(edit events) }
  events
}

fn Tray.throw_at(edit self, speed: F64, seed: Int) -> List<Event> {
  var rng = random.new(seed)
  @scoop(vec3(-4.0, -1.0, 3.0))
  _ = @run(0.4)
  @fling(vec3(speed, 0.3 * speed, 0.0), edit rng)
  @run(longest_throw + 0.1)
}

fn rounds_in(events: [Event]) -> List<Round> {
  events.filter_map(event => if event is :settled(round) { round } else { none })
}

fn dents_in(events: [Event]) -> Int {
  events.count(event => event is :knock(knock) and knock.dent() is not none)
}

test "a gentle throw settles once, leaves no dent, and reads the face that's down" {
  seed = each(0..10)
  var tray = tray_of(Shape.cube())
  events = tray.throw_at(toss_speed, seed)
  [round] = rounds_in(events) else panic("a throw settles once")
  expect dents_in(events) == 0 and not tray.is_moving()
  for at, piece in tray.pieces {
    if round.landings[at] is some(:on(face)) {
      expect piece.body.turn.rotate(piece.solid.face_normals[Int(face)]).z < -0.93
    }
  }
}

test "a hard throw leaves dents" {
  seed = each(0..5)
  var tray = tray_of(Shape.cube())
  expect dents_in(tray.throw_at(hurl_speed, seed)) >= 1
}

test "a knock points at the side of the die that hit the wall" {
  var tray = tray_of(Shape.cube())
  _ = tray.run(2.0)
  tray.pieces[2].body.turn = Turn.from_rotation_vector(up * 90.0.to_radians())
  tray.pieces[2].body.velocity.x = 45.0
  tray.start(:thrown)
  [:knock(knock), ..] = tray.run(0.1) else panic("it hits the wall")
  expect knock.die == :sky and knock.direction.y < -0.9
}

test "dice of any shape stay in the tray, and end up apart" {
  seed = each(0..12)
  var rng = random.new(seed), shape = Shape.cube()
  for _ in 0..3 {
    spot = shape.points[rng.below(shape.points.size)]
    shape = pinched(shape, Face.all[rng.below(6)], spot, rng.normal())
    shape =
      thumbed(shape, shape.points[rng.below(shape.points.size)], random_vector(edit rng) * 0.5)
  }

  var tray = tray_of(shape)
  expect rounds_in(tray.throw_at(1000.0, seed)).size == 1
  for at, piece in tray.pieces {
    for plane in sides {
      expect (piece.body.touching(piece.solid, plane)?.depth else 0.0) < 0.1
    }

    expect (piece.touching(tray.pieces[(at + 1) % 3])?.depth else 0.0) < 0.15
  }
}

test "a die that ends up on top of another is cocked" {
  var tray = tray_of(pinched(Shape.cube(), :top, up, 0.6))
  tray.pieces[0].body.position = tray.pieces[1].body.position + up * 1.5
  tray.start(:thrown)
  expect rounds_in(tray.run(5.0))
    == [Round { landings: [:cocked(:off_the_felt), :on(:bottom), :on(:bottom)] }]
}

test "a sharp wedge on its thick end shows another number, and a die on top of one is off the felt" {
  (cube, wedge) = (Shape.cube(), pinched(Shape.cube(), :top, vec3(0.8, 0.0, 1.0), 0.7))
  var tray = Tray([Frozen.of(cube), Frozen.of(wedge), Frozen.of(cube)])
  tray.pieces[1].body.turn = Turn.from_rotation_vector(vec3(0.0, (-90.0).to_radians(), 0.0))
  tray.pieces[2].body.position = tray.pieces[0].body.position + up * 2.1
  tray.start(:thrown)
  expect rounds_in(tray.run(5.0))
    == [Round { landings: [:on(:bottom), :cocked(:showing_another), :cocked(:off_the_felt)] }]
}

// A lone cube would slide down the wall, so this one is taken to be at rest where it's put.
test "a cube that rests on the felt and leans on a wall at 30 degrees has no face down" {
  var tray = tray_of(Shape.cube())
  edit sky = tray.pieces[2]
  turn = Turn.from_rotation_vector(vec3(0.0, (-30.0).to_radians(), 0.0))
  reach = sky.solid.reach(turn.inverse().rotate(up)) - 0.02
  sky.body = Body { position: vec3(half_width - reach, 0.0, reach), turn, stillness: 1.0 }
  expect sides.count(plane => sky.body.touching(sky.solid, plane) is not none) == 2
  expect tray.round().of(:sky) == some(:cocked(:no_face_down))
}

test "a throw doesn't count if it's scooped up, dropped or remolded before it settles" {
  how = each(0..3)
  var tray = tray_of(Shape.cube()), rng = random.new(1)
  tray.fling(vec3(10.0, 0.0, 0.0), edit rng)
  _ = tray.run(0.2)
  match how {
    0 => tray.scoop(up * 3.0)
    1 => tray.drop()
    else => tray.remold(:honey, knocked(Shape.cube(), up, 0.2))
  }

  expect tray.run(longest_throw + 1.0).is_empty()
}

test "dice leave the hand the way that it was moving, and hardly move if it had stopped" {
  var tray = tray_of(Shape.cube()), rng = random.new(1)
  var stroke = Stroke(vec3(-3.0, 0.0, 3.0), 0.0)
  tray.scoop(vec3(-3.0, 0.0, 3.0))
  for step in 0..20 {
    place = vec3(0.3 * F64(step) - 3.0, 0.0, 3.0)
    stroke.extend(place, 4.0 * tick * F64(step))
    tray.move_hand(place)
    _ = tray.run(4.5 * tick)
  }

  var paused = copy tray
  tray.release(stroke.fling_at(80.0 * tick), edit rng)
  expect tray.pieces.all(piece => 6.0 < piece.body.velocity.x < 16.0)
  _ = paused.run(0.4)
  paused.release(stroke.fling_at(80.0 * tick + 0.4), edit rng)
  expect paused.pieces.all(piece => piece.body.velocity.x.abs() < 4.6)
}

test "a die jiggles when it lands, and then stops" {
  var tray = tray_of(Shape.cube())
  _ = tray.run(0.28)
  expect tray.pieces[0].jiggle.bend(up).z < 0.9
  _ = tray.run(3.0)
  expect tray.pieces[0].jiggle.bend(up) == up and not tray.is_moving()
}

test "a throw waits six seconds for a die that's still moving, and then counts the others" {
  var tray = tray_of(Shape.cube())
  _ = tray.run(3.0)
  tray.pieces[1].body.position.z = 5000.0
  tray.start(:thrown)
  expect tray.run(5.99).is_empty()
  expect rounds_in(tray.run(0.03))
    == [Round { landings: [:on(:bottom), :cocked(:moving), :on(:bottom)] }]
}

test "a die that meets no wall and no other die lands just as it would without its jiggle" {
  var rng = random.new(each(0..10))
  var tray = tray_of(pinched(Shape.cube(), :top, vec3(0.8, 0.0, 1.0), 0.4))
  tray.pieces[0].body.position = vec3(-5.4, -3.8, 1.0)
  tray.pieces[2].body.position = vec3(5.4, -3.8, 1.0)
  _ = tray.run(3.0)

  var body = Body { position: up * 2.0, turn: random_turn(edit rng), velocity: up * -4.0 }
  body.angular_momentum = random_vector(edit rng)
  tray.pieces[1].body = body
  tray.start(:thrown)
  events = tray.run(longest_throw + 0.1)
  expect events.any(event => event is :knock(knock) and knock.die == :honey)

  solid = tray.pieces[1].solid
  roll_out(edit body, solid)
  expect (tray.pieces[1].body.position - body.position).length() < 1e-9
  expect rounds_in(events).map(round => round.of(:honey)) == [body.landing(solid)]
}

// The percentage of landings that show the same number as the die did `gap` throws before.
fn repeats_in(rounds: [Round], gap: Size) -> F64 {
  var pairs = 0.0, repeats = 0.0
  for at in gap..rounds.size {
    for die in Die.all {
      (some(:on(before)), some(:on(now))) =
        (rounds[at - gap].of(die), rounds[at].of(die)) else continue
      pairs += 1.0
      if die.number_on(before) == die.number_on(now) { repeats += 1.0 }
    }
  }

  100.0 * repeats / pairs
}

test "a cube that's thrown by a mere tap shows its last number about a third of the time" {
  set_time_limit(120s)
  var play = play_with([Shape.cube(); 3], 1), rounds = List<Round>()
  for _ in 0..400 { rounds.push(press_for(edit play, 0)) }

  // A share of 1,200 landings has a standard deviation of 1.4.
  expect repeats_in(rounds, 1).is_near(33.3, 5.0)
}

test "a throw hardly depends on the one before, however briefly the dice are held" {
  set_time_limit(120s)
  var rng = random.new(1), shapes = [Shape.cube(); 3]
  for edit shape in shapes {
    grip = shape.points[rng.below(shape.points.size)]
    shape = pinched(shape, Face.all[rng.below(6)], grip, 0.1 + 0.3 * rng.float())
  }

  ticks = each(0, 3, 12, 24, 48, 240)
  var play = play_with(shapes, ticks), rounds = List<Round>()
  for _ in 0..400 { rounds.push(press_for(edit play, ticks)) }

  // A loaded die often repeats itself anyway, and throws that are far apart show how often. The
  // difference has a standard deviation of about 2.
  expect repeats_in(rounds, 1).is_near(repeats_in(rounds, 20), 7.0)
}
