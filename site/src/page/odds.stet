// How often a die's copies have shown each number. Pressing a number pats its faces flatter.
import ../putty/molding { patted }
import ../rules/dice { Axis, Die }
import ../rules/tally { Landings, percent }
import ./session

fn pat(die: Die, axis: Axis) {
  _ = session.reshape(die, patted(session.game.shape_of(die).value, axis))
}

pub view Odds(die: Die, landings: Landings) {
  live cocked = percent(landings.cocked, landings.thrown()) else 0

  <div class="odds">
    <h3>
      {die.label} if @cocked > 0 { <small>" · {@cocked}% cocked"</small> }
    </h3>
    for axis in 0..3 {
      number = die.numbers[axis]
      share = percent(landings.shown[axis], landings.counted())
      <button
        class="plain"
        aria-label="Pat {die.label}'s {number}s flatter"
        aria-describedby="share-{number}"
        style.--share="{share else 0}%"
        on.click={pat(die, axis)}
      >
        <b>"{number}"</b>
        <span id="share-{number}">
          if share is some(known) { "{known}%" } else { "–" }
        </span>
      </button>
    }
  </div>
}
