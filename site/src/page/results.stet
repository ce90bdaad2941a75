// How the player's last throw came out, and how all their throws with these shapes have.
import ../rules/dice { Die }
import ../rules/tally { Round, winner }
import ./session
import ./throwing

fn bout_in(round: Round, die: Die) -> Text {
  (some(ours), some(theirs)) = (round.of(die), round.of(die.next())) else return ""
  if winner(die, ours, theirs) is some(best) { "{best.label} wins" } else { "doesn't count" }
}

fn news_of_dents(dice: [Die]) -> Text {
  match Die.all.filter(die => dice.has(die)) {
    [] => ""
    [one] => "{one.label} was dented, so its tallies start again."
    [one, other] => "{one.label} and {other.label} were dented, so their tallies start again."
    else => "All three were dented, so their tallies start again."
  }
}

fn reasons_in(round: Round) -> List<Text> {
  Die.all.filter_map(die => {
    some(:cocked(reason)) = round.of(die) else return none
    "{die.label} is cocked: {reason.words}."
  })
}

// The button is about to be disabled, so it can't keep the focus.
fn clear_throws() {
  session.clear_throws()
  Window.focus("own-throws")
}

// The button is outside the status, or it would be read out with every throw.
pub view Results() {
  <div class="own-throws">
    <h2 id="own-throws" tabindex="-1">"Your own throws"</h2>
    <button class="small" disabled={not session.has_throws} on.click={clear_throws()}>
      "Clear my throws"
    </button>
  </div>
  <div class="results" role="status" aria-labelledby="own-throws">
    <ul>
      for die in Die.all {
        duel = session.game.player.duel_of(die)
        <li>
          <span class="record">
            <b class={die.name}>{die.label}</b>
            " {duel.wins}–{duel.losses} "
            <b class={die.next().name}>{die.next().label}</b>
          </span>
          <small>
            if throwing.result is some(round) { {bout_in(round, die)} }
          </small>
        </li>
      }
    </ul>
    <p class="news">
      if throwing.was_spoiled {
        "A die was reshaped in mid-throw, so that one didn't count."
      } else {
        {news_of_dents(throwing.dented)}
      }
    </p>
    if throwing.result is some(round) {
      for reason in reasons_in(round) { <p class="reason">{reason}</p> }
    }
  </div>
}
