// Things to try for, from easy to hard.
import ./dice { Axis, Die }
import ./game { Game }
import ./standing { is_beating, is_complete, standing_of }
import ./tally { Tally, percent }

pub table Puzzle | title: Str     | goal: Str {
  loaded         | "Loaded"       | "Get a die to show one number 90% of the time, and be cocked 10% of the time or less."
  kingmaker      | "Kingmaker"    | "Leave Honey a cube, and make it beat both of the others."
  on_the_fence   | "On the fence" | "Get a die to land cocked, for any reason, half the time."
  about_turn     | "About turn"   | "Turn all three arrows around, so that the circle runs backward."
  tight_circle   | "Tight circle" | "Keep the circle as it began, with every arrow at 58% or more."
}

pub fn Puzzle.hint(self) -> Str {
  match self {
    :loaded => "A coin seldom lands on its edge."
    :kingmaker => "Take away the others' best numbers."
    :on_the_fence => "Thumb a corner in until the die can sit there. Then do another."
    :about_turn => "Start with a Coral that always shows 4. Then make bars of the others."
    :tight_circle => "Start with a Sky that always shows 5. The others need only a touch."
  }
}

// Whether a share is at least `goal` percent as the page shows it, rounded to the nearest.
spec fn reaches(part: Int, whole: Int, goal: Int) -> Bool {
  whole > 0 and 200 * part >= (2 * goal - 1) * whole
}

// What each card asks for.
spec fn Puzzle.is_met_by(self, game: Game) -> Bool {
  copies = game.copies
  match self {
    :loaded => any die: Die {
      not reaches(copies.landings_of(die).cocked, copies.landings_of(die).thrown(), 11)
        and any axis: Axis {
          reaches(copies.landings_of(die).shown[axis], copies.landings_of(die).counted(), 90)
        }
    }
    :kingmaker => game.shape_of(:honey).value.is_cube()
      and is_beating(copies, :honey, :coral)
      and is_beating(copies, :honey, :sky)
    :on_the_fence => any die: Die {
      reaches(copies.landings_of(die).cocked, copies.landings_of(die).thrown(), 50)
    }
    :about_turn => every die: Die { is_beating(copies, die.next(), die) }
    :tight_circle => every die: Die {
      is_beating(copies, die, die.next())
        and reaches(copies.duel_of(die).wins, copies.duel_of(die).counted(), 58)
    }
  }
}

pub fn Puzzle.is_solved_by(self, game: Game) -> Bool {
  // A lucky start solves nothing.
  spec has_all_bouts = every die: Die { game.copies.duel_of(die).thrown() >= 4000 }
  claim result == (has_all_bouts and @is_met_by(game))

  // A die that's called loaded shows its number in four throws of five, counting every throw.
  claim if result and self == :loaded {
    any die: Die {
      any count in game.copies.landings_of(die).shown {
        count > 0 and 5 * count >= 4 * game.copies.landings_of(die).thrown()
      }
    }
  }

  copies = game.copies
  is_complete(copies) and match self {
    :loaded => Die.all.any(die => is_loaded(copies, die))
    :kingmaker => standing_of(copies) == :champion(:honey) and game.shape_of(:honey).value.is_cube()
    :on_the_fence => Die.all.any(die => is_often_cocked(copies, die))
    :about_turn => standing_of(copies) == :reversed
    :tight_circle => standing_of(copies) == :circle and Die.all.all(die => wins_well(copies, die))
  }
}

// Whatever the player has thrown, it solves nothing.
pub proof fn own_throws_solve_nothing(puzzle: Puzzle, game: Game, other: Game) {
  require identical(game.shapes, other.shapes) and identical(game.copies, other.copies)
  claim puzzle.is_solved_by(game) == puzzle.is_solved_by(other)
}

fn is_loaded(copies: Tally, die: Die) -> Bool {
  landings = copies.landings_of(die)
  is_seldom_cocked = not shows_at_least(landings.cocked, landings.thrown(), 11)
  is_seldom_cocked and landings.shown.any(count => shows_at_least(count, landings.counted(), 90))
}

fn is_often_cocked(copies: Tally, die: Die) -> Bool {
  landings = copies.landings_of(die)
  shows_at_least(landings.cocked, landings.thrown(), 50)
}

fn wins_well(copies: Tally, die: Die) -> Bool {
  duel = copies.duel_of(die)
  shows_at_least(duel.wins, duel.counted(), 58)
}

fn shows_at_least(part: Size, whole: Int, goal: Int) -> Bool {
  claim if whole >= 0 { result == reaches(part, whole, goal) }

  percent(part, whole) is some(share) and share >= goal
}
