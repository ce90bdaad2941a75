// The puzzles, and which of them have been solved in this browser.
import icons { Icon }
import widgets/toasts
import ../rules/game { Shapes }
import ../rules/puzzles { Puzzle }
import ./session
import ./shelving
import ./solutions
import ./ticks

pub view Puzzles() {
  // A crash can lose a tick and spare its solution.
  live solved =
    Puzzle.all.filter(puzzle => ticks.ticked.has(puzzle) or solutions.of(puzzle) is not none)
  live solved_now = Puzzle.all.filter(puzzle => puzzle.is_solved_by(session.game))

  task celebrate {
    restart on @solved_now

    for puzzle in @solved_now {
      if ticks.ticked.has(puzzle) { continue }
      ticks.add(puzzle)
      toasts.show("You solved {puzzle.title}!", kind: :success)
    }
  }

  // This tries again when the shelf changes, since removing a set makes room.
  task keep_solutions {
    restart on @solved_now, shelving.places.size

    for puzzle in @solved_now {
      if solutions.offer(puzzle, session.game.shapes) { continue }
      toasts.show(
        "This browser has no room to keep the dice that solved {puzzle.title}.",
        kind: :error,
      )
    }
  }

  <section class="puzzles" aria-labelledby="puzzles">
    <h2 id="puzzles">"Puzzles " <small>"{@solved.size} of {Puzzle.all.size} solved"</small></h2>
    <ul>
      for puzzle in Puzzle.all { <Card puzzle={puzzle} is_solved={@solved.has(puzzle)}/> }
    </ul>
  </section>
}

view Card(puzzle: Puzzle, is_solved: Bool) {
  live solution = solutions.of(puzzle)

  fn show(shapes: Shapes) {
    if session.take_down(shapes) { toasts.show("Took down your solution to {puzzle.title}.") }
  }

  <li class.solved={is_solved}>
    <h3>
      <Icon name={if is_solved { icons.circle_check } else { icons.circle_dashed }}/>
      {puzzle.title}
      if is_solved { <span class="sr-only">"(solved)"</span> }
    </h3>
    <p>{puzzle.goal}</p>
    if @solution is some(shapes) {
      <button class="small" aria-label="Show my solution to {puzzle.title}" on.click={show(shapes)}>
        "Show my solution"
      </button>
    }
    <details>
      <summary aria-label="Hint for {puzzle.title}">"Hint"</summary>
      {puzzle.hint()}
    </details>
  </li>
}
