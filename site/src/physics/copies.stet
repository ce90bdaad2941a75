// Throws copies of the dice where nobody sees them. Each copy is thrown alone on an open floor, and
// keeps its shape, so that every throw is a trial of the same die.
import random { Rng }
import vectors { vec3 }
import ../rules/landing { Landing }
import ../rules/tally { Round }
import ./body { Body, random_turn, random_vector }
import ./solid { Solid }

export fn throw_rounds(solids: [Solid], count: Size, seed: Int) -> List<Round> {
  var rng = random.new(seed), rounds = List<Round>()
  for _ in 0..count {
    var round = Round { landings: [none, none, none] }
    for die, solid in solids { round.landings[die] = throw_copy(solid, edit rng) }
    rounds.push(round)
  }

  rounds
}

fn throw_copy(solid: Solid, edit rng: Rng) -> Landing {
  var body = Body {
    position: vec3(0.0, 0.0, 3.0),
    turn: random_turn(edit rng),
    velocity: vec3(10.0 + 8.0 * rng.float(), 0.0, 0.0),
    angular_momentum: random_vector(edit rng) * 4.0,
  }

  body.roll_out(solid)
  body.landing(solid)
}
