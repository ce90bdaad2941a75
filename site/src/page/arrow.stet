// The arrow between a die and the next, which points from the one that has won more often.
import ../rules/dice { Die }
import ../rules/tally { Duel, percent }

// A duel, told from the side of whichever die has won more of it.
data Telling { leader: Die, trailer: Die, wins: Int, losses: Int }

fn telling_of(die: Die, duel: Duel) -> Telling {
  if duel.wins >= duel.losses {
    Telling { leader: die, trailer: die.next(), wins: duel.wins, losses: duel.losses }
  } else {
    Telling { leader: die.next(), trailer: die, wins: duel.losses, losses: duel.wins }
  }
}

fn words_for(die: Die, duel: Duel) -> Text {
  if duel.counted() == 0 { return "{die.label} or {die.next().label}" }
  telling = telling_of(die, duel)
  verb = if duel.lead() == :too_close { "≈" } else { "beats" }
  "{telling.leader.label} {verb} {telling.trailer.label}"
}

// This is drawn at the foot of the ring pointing clockwise, and then moved to its place.
pub view Arrow(die: Die, duel: Duel) {
  live telling = telling_of(die, duel)
  live share = percent(@telling.wins, duel.counted()) else 50
  live width = 9.0 + F64(@share - 50) * 0.3

  <g transform="translate(330 325) rotate({120 * (Int(die) - 1)})">
    <g
      class="arrow {@telling.leader.name}"
      class.backward={@telling.leader != die}
      class.unsure={duel.lead() == :too_close}
      class.blank={duel.wins == duel.losses}
    >
      <path class="shaft" d="M 62 185 A 195 195 0 0 1 -46 189.5" stroke-width={@width}/>
      <path class="head" d="M -70 182 L -42 {177.0 - @width / 2.0} L -49 {202.0 + @width / 2.0} Z"/>
    </g>
  </g>
}

pub view Score(die: Die, duel: Duel) {
  live telling = telling_of(die, duel)

  <p class="score after-{die.name} {@telling.leader.name}" class.unsure={duel.lead() == :too_close}>
    if percent(@telling.wins, duel.counted()) is some(share) {
      <strong>"{share}%"</strong>
      <span>{words_for(die, duel)}</span>
      <small>"{@telling.wins.with_commas()} to {@telling.losses.with_commas()}"</small>
    } else {
      <strong>"?"</strong>
      <span>{words_for(die, duel)}</span>
      <small>"nothing counted"</small>
    }
  </p>
}

// A score on one line, for a set on the shelf.
pub view BriefScore(die: Die, duel: Duel) {
  live telling = telling_of(die, duel)

  <p class="brief {@telling.leader.name}" class.unsure={duel.lead() == :too_close}>
    <strong>
      if percent(@telling.wins, duel.counted()) is some(share) { "{share}%" } else { "?" }
    </strong>
    " {words_for(die, duel)}"
  </p>
}
