// The game that's being played, which the rest of the page reads and asks to change.
import ../putty/shape { Shape }
import ../rules/game { Game }

pub var game = new_game()

fn new_game() -> Game {
  cube = Frozen.of(Shape.cube())
  Game([cube, cube, cube])
}
