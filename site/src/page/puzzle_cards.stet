// The puzzles, and which of them have been solved in this browser.
import icons { Icon }
import json { Json }
import storage
import widgets/toasts
import ../rules/puzzles { Puzzle }
import ./session

data Solved { names: List<Text> = [] }
Solved is Json

pub view Puzzles() {
  live saved = storage.slot("solved", Solved {})
  live solved = Puzzle.all.filter(puzzle => @saved.value.names.has(puzzle.name))
  live solved_now = Puzzle.all.filter(puzzle => puzzle.is_solved_by(session.game))

  task celebrate {
    restart on @solved_now

    for puzzle in @solved_now {
      if @solved.has(puzzle) { continue }
      name = puzzle.name
      @saved.change(it => it.names.push(name))
      toasts.show("You solved {puzzle.title}!", kind: :success)
    }
  }

  <section class="puzzles" aria-labelledby="puzzles">
    <h2 id="puzzles">"Puzzles " <small>"{@solved.size} of {Puzzle.all.size} solved"</small></h2>
    <ul>
      for puzzle in Puzzle.all { <Card puzzle={puzzle} is_solved={@solved.has(puzzle)}/> }
    </ul>
  </section>
}

view Card(puzzle: Puzzle, is_solved: Bool) {
  <li class.solved={is_solved}>
    <h3>
      <Icon name={if is_solved { icons.circle_check } else { icons.circle_dashed }}/>
      {puzzle.title}
      if is_solved { <span class="sr-only">"(solved)"</span> }
    </h3>
    <p>{puzzle.goal}</p>
    <details>
      <summary aria-label="Hint for {puzzle.title}">"Hint"</summary>
      {puzzle.hint()}
    </details>
  </li>
}
