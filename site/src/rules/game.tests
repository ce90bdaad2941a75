import ../physics/copies { throw_rounds }
import ../physics/helpers { pats, play_with, throw_at }
import ../physics/tray { hurl_speed }
import ./standing { is_complete, standing_of }
import ./tally { Duel, percent }

const nine_six_three = Round { landings: [:on(:top), :on(:back), :on(:left)] }

fn cubes() -> Game {
  cube = Frozen.of(Shape.cube())
  Game([cube, cube, cube])
}

fn duels(tally: Tally) -> List<Duel> { Die.all.map(die => tally.duel_of(die)) }

test "the copies and the player are tallied apart" {
  var game = cubes()
  game.record(:copies, game.editions, nine_six_three)
  expect duels(game.copies) == [Duel { wins: 1 }, Duel { wins: 1 }, Duel { losses: 1 }]
  expect game.player == Tally()
}

test "reshaping a die clears all of the copies, and both of its duels for the player" {
  var game = cubes()
  for thrower in Thrower.all { game.record(thrower, game.editions, nine_six_three) }
  game.reshape(:honey, Frozen.of(Shape.cube()))
  expect game.copies == Tally()
  expect duels(game.player) == [Duel {}, Duel {}, Duel { losses: 1 }]
  expect Die.all.map(die => game.player.landings_of(die).thrown()) == [1, 0, 1]
}

test "a round that was in the air during a reshaping counts only for the player's other dice" {
  var game = cubes()
  thrown_with = game.editions
  game.reshape(:sky, Frozen.of(Shape.cube()))
  for thrower in Thrower.all { game.record(thrower, thrown_with, nine_six_three) }
  expect game.copies == Tally()
  expect duels(game.player) == [Duel { wins: 1 }, Duel {}, Duel {}]
  expect game.player.landings_of(:sky).thrown() == 0
}

test "records that are recalled replace the player's, and later throws add to them" {
  var game = cubes()
  for thrower in Thrower.all { game.record(thrower, game.editions, nine_six_three) }
  for _ in 0..2 {
    game.recall([Duel { wins: 12, losses: 8 }, Duel {}, Duel { wins: 3 }])
  }

  game.record(:player, game.editions, nine_six_three)
  expect duels(game.player)
    == [Duel { wins: 13, losses: 8 }, Duel { wins: 1 }, Duel { wins: 3, losses: 1 }]
  expect duels(game.copies) == [Duel { wins: 1 }, Duel { wins: 1 }, Duel { losses: 1 }]
}

// Throws copies until they're all in, as the page does.
fn Game.wait_for_the_copies(edit self) {
  while not is_complete(@copies) {
    for round in throw_rounds(@shapes.map(shape => shape.points), 50, Random.below(1 << 48)) {
      @record(:copies, @editions, round)
    }
  }
}

// Ten hurls leave this Sky cocked over 99% of the time. In 60,000 tosses beside cubes it beat Coral
// 146 to 85, but beside a flat Honey it loses.
test "Coral isn't said to beat a hurled Sky for how they did beside another Honey" {
  set_time_limit(600s)
  var game = cubes(), play = play_with([Shape.cube(); 3], 125)
  for _ in 0..10 { _ = throw_at(edit play, hurl_speed) }
  game.reshape(:sky, play.shapes[2])

  // These nine Honeys are all but the same, so to save time they share 1,000 rounds.
  honeys = List.filled_by(9, more => Frozen.of(pats([0, 0, 25 + more])))
  rounds = throw_rounds([Shape.cube().points, honeys[0].points, play.shapes[2].points], 1000, 1)
  for honey in honeys {
    game.reshape(:honey, honey)
    for at in 0..4000 { game.record(:copies, game.editions, rounds[at % 1000]) }
  }

  game.reshape(:honey, Frozen.of(Shape.cube()))
  game.wait_for_the_copies()
  duel = game.copies.duel_of(:sky)
  expect duel.lead() != :behind and standing_of(game.copies) != :champion(:coral)
  expect 4 <= duel.counted() <= 30
}

fn Game.percent_cocked(self, die: Die) -> Int? {
  percent(@copies.landings_of(die).cocked, @copies.landings_of(die).thrown())
}

test "how often a die is cocked follows the shapes of its neighbors" {
  set_time_limit(240s)
  var game = cubes()
  game.wait_for_the_copies()
  for die in [Die.coral, :honey] { game.reshape(die, Frozen.of(pats([40, 0, 0]))) }
  game.wait_for_the_copies()
  expect game.percent_cocked(:sky) is some(12..=16)
  for die in [Die.coral, :honey] { game.reshape(die, Frozen.of(Shape.cube())) }
  game.wait_for_the_copies()
  expect Die.all.all(die => game.percent_cocked(die) == 0)
}
