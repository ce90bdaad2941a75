// The game that's being played, which the rest of the page reads and asks to change.
import worker
import ../physics/copies { throw_rounds }
import ../physics/solid { Solid }
import ../putty/shape { Shape }
import ../rules/game { Game }
import ../rules/standing { is_complete }
import ../rules/tally { Round }

const rounds_per_batch = 50

pub var game = new_game()

fn new_game() -> Game {
  cube = Frozen.of(Shape.cube())
  Game([cube, cube, cube])
}

task throw_copies {
  run while not is_complete(@game.copies)

  loop {
    (shapes, editions, seed) = (@game.shapes, @game.editions, Random.below(1 << 48))
    rounds = await worker.run(() => throw_batch(shapes, seed)) else throw_batch(shapes, seed)
    for round in rounds { @game.record(:copies, editions, round) }

    // The pause spares the battery, and lets the eye follow the arrows as they make up their minds.
    await sleep(40ms)
  }
}

fn throw_batch(shapes: [Frozen<Shape>], seed: Int) -> List<Round> {
  throw_rounds(shapes.map(shape => Solid.of(shape.value)), rounds_per_batch, seed)
}
