// What the three duels add up to.
import ./dice { Die }
import ./tally { Tally }

// Copies are thrown until every duel has had this many bouts, which pins its share down to within
// about a point and a half.
pub const bouts_wanted = 4000

// How many bouts the least tried of the duels has had.
pub fn fewest_bouts(tally: Tally) -> Int {
  min(
    tally.duel_of(:coral).thrown(),
    min(tally.duel_of(:honey).thrown(), tally.duel_of(:sky).thrown()),
  )
}

pub fn is_complete(tally: Tally) -> Bool { fewest_bouts(tally) >= bouts_wanted }

pub type Standing = circle | reversed | champion(Die) | underdog(Die) | undecided

// Whether `die` has beaten `rival` by more than luck could explain.
pub spec fn is_beating(tally: Tally, die: Die, rival: Die) -> Bool {
  (rival == die.next() and tally.duel_of(die).lead() == :ahead)
    or (die == rival.next() and tally.duel_of(rival).lead() == :behind)
}

pub fn standing_of(tally: Tally) -> Standing {
  claim (result == :circle) == every die: Die { is_beating(tally, die, die.next()) }
  claim (result == :reversed) == every die: Die { is_beating(tally, die.next(), die) }
  claim every die: Die {
    (result == :champion(die)) == every rival: Die { rival == die or is_beating(tally, die, rival) }
  }

  claim every die: Die {
    if result == :underdog(die) {
      every rival: Die { rival == die or is_beating(tally, rival, die) }
    }
  }

  // A die that loses to both is passed over only to announce a champion.
  claim every die: Die {
    if is_beating(tally, die.next(), die) and is_beating(tally, die.previous(), die) {
      result == :underdog(die) or result is :champion(_)
    }
  }

  match (tally.duel_of(:coral).lead(), tally.duel_of(:honey).lead(), tally.duel_of(:sky).lead()) {
    (:ahead, :ahead, :ahead) => :circle
    (:behind, :behind, :behind) => :reversed
    (:ahead, _, :behind) => :champion(:coral)
    (:behind, :ahead, _) => :champion(:honey)
    (_, :behind, :ahead) => :champion(:sky)
    (:behind, _, :ahead) => :underdog(:coral)
    (:ahead, :behind, _) => :underdog(:honey)
    (_, :ahead, :behind) => :underdog(:sky)
    else => :undecided
  }
}
