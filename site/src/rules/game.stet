// The dice's current shapes, and the tallies that were made with them. Only this file can change
// either, so a shape can't be changed without its tallies being cleared.
import ../putty/shape { Shape }
import ./dice { Die }
import ./tally { Duel, Round, Tally }

// The three dice's shapes, in the order of `Die.all`.
pub type Shapes = [Frozen<Shape>; 3]

// How many times each die has been reshaped. A throw takes a while, so it carries the editions of
// the shapes that were thrown, and may find that they're out of date when it's done.
pub type Editions = [Size; 3]

// Each die's record against the next, in the order of `Die.all`.
pub type Records = [Duel; 3]

pub type Thrower = copies | player

pub type Game {
  pub readonly shapes: Shapes,
  pub readonly editions: Editions,
  pub readonly copies: Tally,
  pub readonly player: Tally,
}

pub fn Game.new(take shapes: Shapes) -> Game {
  claim every die: Die { result.has_nothing_of(die) }

  Game { shapes, editions: [0; 3], copies: Tally(), player: Tally() }
}

pub fn Game.shape_of(self, die: Die) -> Frozen<Shape> { @shapes[Int(die)] }
pub fn Game.edition_of(self, die: Die) -> Size { @editions[Int(die)] }

spec fn Game.has_nothing_of(self, die: Die) -> Bool {
  @copies.has_nothing_of(die) and @player.has_nothing_of(die)
}

pub fn Game.reshape(edit self, die: Die, take shape: Frozen<Shape>) {
  claim identical(@shape_of(die), shape) and @has_nothing_of(die)
  claim @edition_of(die) > (old self).edition_of(die)

  // The dice knock into each other, so no copy that was thrown beside the old shape may stand.
  claim every any_die: Die { @copies.has_nothing_of(any_die) }

  // What the player has thrown with the other two, alone and against each other, still stands.
  claim @player.duel_of(die.next()) == (old @player).duel_of(die.next())
  claim every other: Die {
    other == die
      or (identical(@shape_of(other), (old self).shape_of(other))
        and @edition_of(other) == (old self).edition_of(other)
        and @player.landings_of(other) == (old @player).landings_of(other))
  }

  @shapes[Int(die)] = shape
  @editions[Int(die)] += 1
  @copies = Tally()
  @player.forget(die)
}

// Tallies a round that was thrown with the shapes of `editions`, which may since have changed.
pub fn Game.record(edit self, thrower: Thrower, editions: Editions, round: Round) {
  claim identical(@shapes, old @shapes) and @editions == old @editions
  claim if thrower == :copies { @player == old @player } else { @copies == old @copies }
  claim if editions == @editions and thrower == :copies { @copies == recorded(old @copies, round) }
  claim if editions == @editions and thrower == :player { @player == recorded(old @player, round) }

  // One throw is never more than one bout in any of the player's records.
  claim every die: Die {
    @player.duel_of(die).counted() <= (old @player).duel_of(die).counted() + 1
  }

  // A throw that began before a die was reshaped never shows up in the new shape's tallies.
  claim every die: Die {
    if editions[Int(die)] != @edition_of(die) {
      @copies.agrees_on(old @copies, die) and @player.agrees_on(old @player, die)
    }
  }

  // Copies that were thrown while any die had another shape count for nothing.
  claim if editions != @editions { @copies == old @copies }

  // The player's throw still counts for the dice that weren't reshaped, and for their duel.
  spec rest = (old @without_old_shapes(round, editions))
  claim if thrower == :player { @player == recorded(old @player, rest) }

  match thrower {
    :copies => if editions == @editions { @copies.record(round) }
    :player => @player.record(@without_old_shapes(round, editions))
  }
}

// Puts records that were remembered for the current shapes in place of the player's. They're never
// added to what's there, so recalling them again can't count a throw twice.
pub fn Game.recall(edit self, records: Records) {
  claim every die: Die { @player.duel_of(die) == records[Int(die)] }
  claim identical(self, Game { ..old self, player: @player })

  @player = Tally.of_duels(records)
}

fn Game.without_old_shapes(self, round: Round, editions: Editions) -> Round {
  claim every die: Die {
    result.of(die) == if editions[Int(die)] == @edition_of(die) { round.of(die) } else { none }
  }

  var current = round
  for die in Die.all {
    if editions[Int(die)] != @edition_of(die) { current.landings[Int(die)] = none }
  }

  current
}

spec fn recorded(tally: Tally, round: Round) -> Tally {
  var after = tally
  after.record(round)
  after
}
