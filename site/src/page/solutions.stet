// The dice that first solved each puzzle. Like the shelf's sets, each has a key of its own.
import storage
import ../rules/game { Shapes }
import ../rules/puzzles { Puzzle }
import ./set_text { solution_in, stored_solution }

const prefix = "solution/"

// They're in the order of `Puzzle.all`. One that's damaged is none.
var kept = Puzzle.all.map(stored_for)
live other_tabs = storage.watch(prefix, on.outside_change: look_again())

fn stored_for(puzzle: Puzzle) -> Shapes? {
  solution_in(try Storage.get(:unsent, "{prefix}{puzzle.name}"))
}

fn look_again() { @kept = Puzzle.all.map(stored_for) }

pub fn of(puzzle: Puzzle) -> Shapes? { @kept[Int(puzzle)] }

// Keeps these dice, unless the puzzle has some already. Returns false if there's no room for them.
pub fn offer(puzzle: Puzzle, shapes: Shapes) -> Bool {
  if stored_for(puzzle) is none {
    if not Storage.set(:unsent, "{prefix}{puzzle.name}", stored_solution(shapes)) { return false }
  }

  @kept[Int(puzzle)] = stored_for(puzzle)
  true
}
