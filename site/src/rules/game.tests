import ./tally { Duel }

const nine_six_three = Round { landings: [:on(:top), :on(:back), :on(:left)] }

fn cubes() -> Game {
  cube = Frozen.of(Shape.cube())
  Game([cube, cube, cube])
}

fn duels(tally: Tally) -> List<Duel> { Die.all.map(die => tally.duel_of(die)) }

test "the copies and the player are tallied apart" {
  var game = cubes()
  game.record(:copies, game.editions, nine_six_three)
  expect duels(game.copies) == [Duel { wins: 1 }, Duel { wins: 1 }, Duel { losses: 1 }]
  expect game.player == Tally()
}

test "reshaping a die clears both of its duels, for the copies and the player" {
  var game = cubes()
  for thrower in Thrower.all { game.record(thrower, game.editions, nine_six_three) }
  game.reshape(:honey, Frozen.of(Shape.cube()))
  expect duels(game.copies) == [Duel {}, Duel {}, Duel { losses: 1 }]
  expect game.player == game.copies
}

test "a round that was in the air during a reshaping counts only for the other two dice" {
  var game = cubes()
  thrown_with = game.editions
  game.reshape(:sky, Frozen.of(Shape.cube()))
  game.record(:copies, thrown_with, nine_six_three)
  expect duels(game.copies) == [Duel { wins: 1 }, Duel {}, Duel {}]
  expect game.copies.landings_of(:sky).thrown() == 0
}

test "records that are recalled replace the player's, and later throws add to them" {
  var game = cubes()
  for thrower in Thrower.all { game.record(thrower, game.editions, nine_six_three) }
  for _ in 0..2 {
    game.recall([Duel { wins: 12, losses: 8 }, Duel {}, Duel { wins: 3 }])
  }

  game.record(:player, game.editions, nine_six_three)
  expect duels(game.player)
    == [Duel { wins: 13, losses: 8 }, Duel { wins: 1 }, Duel { wins: 3, losses: 1 }]
  expect duels(game.copies) == [Duel { wins: 1 }, Duel { wins: 1 }, Duel { losses: 1 }]
}
