// The three dice in a ring, with the arrows between them and the verdict in the middle.
import ../rules/dice { Die }
import ../rules/standing { Standing, bouts_wanted, fewest_bouts, is_complete, standing_of }
import ./arrow { Arrow, Score }
import ./bench { Bench }
import ./handling { Tool }
import ./odds { Odds }
import ./session

live copies = session.game.copies

pub view Circle(tool: Tool) {
  <div class="circle">
    <svg viewBox="0 0 660 620" aria-hidden="true">
      for die in Die.all { <Arrow die={die} duel={@copies.duel_of(die)}/> }
    </svg>
    for die in Die.all {
      <div class="seat {die.name}">
        <Bench die={die} tool={tool}/>
        <Odds die={die} landings={@copies.landings_of(die)}/>
      </div>
      <Score die={die} duel={@copies.duel_of(die)}/>
    }
    <Verdict/>
  </div>
}

view Verdict() {
  <div class="verdict">
    <h2 aria-live="polite">{headline(standing_of(@copies), is_complete(@copies))}</h2>
    <progress
      aria-label="Copies thrown"
      max={bouts_wanted}
      value={fewest_bouts(@copies)}
    ></progress>
    <small>"{fewest_bouts(@copies).with_commas()} throws of copies"</small>
  </div>
}

pub fn headline(standing: Standing, is_final: Bool) -> Text {
  match standing {
    :circle => "The circle holds"
    :reversed => "The circle runs backward"
    :champion(die) => "{die.label} beats both"
    :underdog(die) => "{die.label} loses to both"
    :undecided => if is_final { "Too close to call" } else { "Too soon to say" }
  }
}
