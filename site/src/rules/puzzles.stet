// Things to try for, from easy to hard.
import ./dice { Die }
import ./game { Game }
import ./standing { is_complete, standing_of }
import ./tally { Tally, percent }

pub table Puzzle | title: Str     | goal: Str {
  loaded         | "Loaded"       | "Get a die to show one number 90% of the time."
  kingmaker      | "Kingmaker"    | "Leave Honey a cube, and make it beat both of the others."
  on_the_fence   | "On the fence" | "Get a die to land cocked, on no clear face, half the time."
  about_turn     | "About turn"   | "Turn all three arrows around, so that the circle runs backward."
  tight_circle   | "Tight circle" | "Keep the circle as it began, with every arrow at 58% or more."
}

pub fn Puzzle.hint(self) -> Str {
  match self {
    :loaded => "A coin seldom lands on its edge."
    :kingmaker => "Take away the others' best numbers."
    :on_the_fence => "Thumb a corner in until the die can sit there. Then do another."
    :about_turn => "Start with a Coral that always shows 4. Then make bars of the others."
    :tight_circle => "Start with a Sky that always shows 5. The others need only a touch."
  }
}

// The percentages are compared as the page shows them, rounded.
pub fn Puzzle.is_solved_by(self, game: Game) -> Bool {
  // A lucky start solves nothing.
  claim if result {
    every die: Die { game.copies.duel_of(die).thrown() >= 4000 }
  }

  copies = game.copies
  is_complete(copies) and match self {
    :loaded => Die.all.any(die => is_loaded(copies, die))
    :kingmaker => standing_of(copies) == :champion(:honey) and game.shape_of(:honey).value.is_cube()
    :on_the_fence => Die.all.any(die => is_often_cocked(copies, die))
    :about_turn => standing_of(copies) == :reversed
    :tight_circle => standing_of(copies) == :circle and Die.all.all(die => wins_well(copies, die))
  }
}

fn is_loaded(copies: Tally, die: Die) -> Bool {
  landings = copies.landings_of(die)
  landings.shown.any(count => (percent(count, landings.counted()) else 0) >= 90)
}

fn is_often_cocked(copies: Tally, die: Die) -> Bool {
  landings = copies.landings_of(die)
  (percent(landings.cocked, landings.thrown()) else 0) >= 50
}

fn wins_well(copies: Tally, die: Die) -> Bool {
  duel = copies.duel_of(die)
  (percent(duel.wins, duel.counted()) else 0) >= 58
}
