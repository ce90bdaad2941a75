// Plays with the tray as the page does, for the tests that need no browser.
import random { Rng }
import vectors { vec3 }
import ../putty/mesh { Vector }
import ../putty/molding { knocked, patted }
import ../putty/shape { Shape }
import ../rules/tally { Round }
import ./body { Body, Turn, floor, longest_throw, tick }
import ./hand { hand_height }
import ./solid { Solid }
import ./tray { Event, Tray }

pub data Play { shapes: List<Frozen<Shape>>, tray: Tray, rng: Rng }

pub fn play_with(shapes: [Shape], seed: Int) -> Play {
  frozen = shapes.map(shape => Frozen.of(shape))
  Play { shapes: frozen, tray: Tray(frozen), rng: random.new(seed) }
}

// Throws the dice as Toss and Hurl do, and lets them keep their dents.
pub fn throw_at(edit play: Play, speed: F64) -> Round {
  var events = List<Event>()
  play.tray.scoop(vec3(-3.6, -1.0, hand_height))
  for _ in 0..84 { play.tray.advance(edit events) }
  play.tray.fling(vec3(speed, speed * (0.4 * play.rng.float() - 0.05), 0.0), edit play.rng)
  play_out(edit play)
}

// Presses somewhere in the tray, and lets go after this many ticks without having moved.
pub fn press_for(edit play: Play, ticks: Int) -> Round {
  var events = List<Event>()
  play.tray.scoop(vec3(12.0 * play.rng.float() - 6.0, 9.0 * play.rng.float() - 4.5, hand_height))
  for _ in 0..ticks { play.tray.advance(edit events) }
  play.tray.release(Vector.zero(), edit play.rng)
  play_out(edit play)
}

fn play_out(edit play: Play) -> Round {
  var events = List<Event>()
  loop {
    events.clear()
    play.tray.advance(edit events)
    for event in events {
      match event {
        :settled(round) => return round
        :knock(knock) => if knock.dent() is some(depth) {
          shape = knocked(play.shapes[Int(knock.die)].value, knock.direction, depth)
          play.tray.dent(knock.die, shape)
          play.shapes[Int(knock.die)] = Frozen.of(shape)
        }
      }
    }
  }
}

// Rolls one die on an open floor until it's still, or its time is up.
pub fn roll_out(edit body: Body, solid: Solid) {
  var seconds = 0.0
  while seconds < longest_throw and not body.is_still() {
    if body.touching(solid, floor) is some(contact) { body.rebound(solid, contact) }
    body.fall(solid)
    seconds += tick
  }
}

// Every way of holding a die is equally likely.
pub fn random_turn(edit rng: Rng) -> Turn {
  Turn { parts: [rng.normal(), rng.normal(), rng.normal(), rng.normal()] }.normalize()
    else Turn.identity()
}

// A cube that's been patted this many times on each of its numbers, from its lowest up.
pub fn pats(counts: [Int; 3]) -> Shape {
  var shape = Shape.cube()
  for axis in 0..3 {
    for _ in 0..counts[axis] { shape = patted(shape, axis) }
  }

  shape
}
