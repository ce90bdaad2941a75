// Counts how the dice land, and how they fare against one another.
import ./dice { Axis, Die }
import ./landing { Landing }

// How often one die has shown each of its numbers, and how often it has been cocked.
pub data Landings { shown: [Size; 3] = [0; 3], cocked: Size = 0 }

pub fn Landings.counted(self) -> Int { @shown[0] + @shown[1] + @shown[2] }
pub fn Landings.thrown(self) -> Int { @counted() + @cocked }

// One die's record against the next. A bout is void if either of them was cocked.
pub data Duel { wins: Size = 0, losses: Size = 0, voids: Size = 0 }

pub fn Duel.counted(self) -> Int { @wins + @losses }
pub fn Duel.thrown(self) -> Int { @counted() + @voids }

// One throw of all three dice, in the order of `Die.all`. A die that's none took no part in it.
pub data Round { landings: [Landing?; 3] }

pub fn Round.of(self, die: Die) -> Landing? { @landings[Int(die)] }

pub type Tally { landings: [Landings; 3], duels: [Duel; 3] }

pub fn Tally.new() -> Tally { Tally.of_duels([Duel {}; 3]) }

pub fn Tally.of_duels(duels: [Duel; 3]) -> Tally { Tally { landings: [Landings {}; 3], duels } }

pub fn Tally.landings_of(self, die: Die) -> Landings { @landings[Int(die)] }

// The record of `die` against the next one.
pub fn Tally.duel_of(self, die: Die) -> Duel { @duels[Int(die)] }

// Whether nothing here was counted with `die`.
pub spec fn Tally.has_nothing_of(self, die: Die) -> Bool {
  @landings_of(die) == Landings {}
    and @duel_of(die) == Duel {}
    and @duel_of(die.previous()) == Duel {}
}

// Whether two tallies have the same counts wherever `die` took part.
pub spec fn Tally.agrees_on(self, other: Tally, die: Die) -> Bool {
  @landings_of(die) == other.landings_of(die)
    and @duel_of(die) == other.duel_of(die)
    and @duel_of(die.previous()) == other.duel_of(die.previous())
}

pub fn Tally.forget(edit self, die: Die) {
  claim @has_nothing_of(die)
  claim every other: Die {
    other == die or @landings_of(other) == (old self).landings_of(other)
  }

  claim @duel_of(die.next()) == (old self).duel_of(die.next())

  @landings[Int(die)] = Landings {}
  @duels[Int(die)] = Duel {}
  @duels[Int(die.previous())] = Duel {}
}

// The number that a die showed in a round, if its throw counts.
pub spec fn score(round: Round, die: Die) -> Int? {
  if round.of(die) is some(:on(face)) { die.number_on(face) } else { none }
}

spec fn one_if(condition: Bool) -> Int {
  if condition { 1 } else { 0 }
}

spec fn beats(round: Round, die: Die, rival: Die) -> Bool {
  score(round, die) is some(ours) and score(round, rival) is some(theirs) and ours > theirs
}

pub fn Tally.record(edit self, round: Round) {
  // A win goes to the higher number, and only if both dice settled clearly.
  claim every die: Die {
    @duel_of(die).wins == (old self).duel_of(die).wins + one_if(beats(round, die, die.next()))
      and @duel_of(die).losses
        == (old self).duel_of(die).losses + one_if(beats(round, die.next(), die))
  }

  claim every die: Die {
    every axis: Axis {
      @landings_of(die).shown[axis]
        == (old self).landings_of(die).shown[axis] + one_if(score(round, die) == die.numbers[axis])
    }
  }

  // Every throw is accounted for, so what isn't a number, a win or a loss is cocked or void.
  claim every die: Die {
    @landings_of(die).thrown()
      == (old self).landings_of(die).thrown() + one_if(round.of(die) is not none)
  }

  claim every die: Die {
    @duel_of(die).thrown()
      == (old self).duel_of(die).thrown()
        + one_if(round.of(die) is not none and round.of(die.next()) is not none)
  }

  // A die that took no part leaves no trace.
  claim every die: Die {
    if round.of(die) is none { @agrees_on(old self, die) }
  }

  @record_die(round, :coral)
  @record_die(round, :honey)
  @record_die(round, :sky)
}

fn Tally.record_die(edit self, round: Round, die: Die) {
  ours = round.of(die) else return
  edit landings = @landings[Int(die)]
  match ours {
    :on(face) => landings.shown[face.axis] += 1
    :cocked(_) => landings.cocked += 1
  }

  theirs = round.of(die.next()) else return
  edit duel = @duels[Int(die)]
  match winner(die, ours, theirs) {
    none => duel.voids += 1
    some(best) if best == die => duel.wins += 1
    some(_) => duel.losses += 1
  }
}

// Which of `die` and the next one won a bout, if it counts.
pub fn winner(die: Die, ours: Landing, theirs: Landing) -> Die? {
  claim (result is none) == (ours is :cocked(_) or theirs is :cocked(_))
  claim if ours is :on(a) and theirs is :on(b) {
    result == some(if die.number_on(a) < die.next().number_on(b) { die.next() } else { die })
  }

  (:on(our_face), :on(their_face)) = (ours, theirs) else return none
  if die.number_on(our_face) > die.next().number_on(their_face) { die } else { die.next() }
}

// Which way an arrow points, and whether luck could explain it.
pub type Lead = ahead | behind | too_close

// A lead is believed once it's over three standard deviations from what a fair coin would give.
pub fn Duel.lead(self) -> Lead {
  claim if result == :ahead { @wins > @losses }
  claim if result == :behind { @wins < @losses }
  claim (result == :too_close) == ((@wins - @losses) * (@wins - @losses) <= 9 * (@wins + @losses))

  gap = i128(@wins) - i128(@losses)
  if gap * gap <= 9 * i128(@counted()) { return :too_close }
  if gap > 0 { :ahead } else { :behind }
}

// A share in whole percent, rounded to the nearest, or none if there's nothing to share.
pub fn percent(part: Int, whole: Int) -> Int? {
  claim (result is none) == (whole == 0)
  claim if result is some(share) and 0 <= part <= whole {
    0 <= share <= 100 and -whole < 2 * (share * whole - 100 * part) <= whole
  }

  if whole == 0 { none } else { (200 * part + whole) / (2 * whole) }
}
