// Coral's 9 beats Honey's 6, which beats Sky's 3, which loses to Coral's 9.
const nine_six_three = Round { landings: [:on(:top), :on(:back), :on(:left)] }

test "a round is a bout for each pair of dice" {
  var tally = Tally()
  tally.record(nine_six_three)
  expect tally.duels == [Duel { wins: 1 }, Duel { wins: 1 }, Duel { losses: 1 }]
  expect tally.landings_of(:honey) == Landings { shown: [0, 1, 0] }
}

test "a cocked die voids its own two bouts, and the third still counts" {
  var tally = Tally()
  tally.record(Round { landings: [:on(:top), :cocked(:no_face_down), :on(:left)] })
  expect tally.duels == [Duel { voids: 1 }, Duel { voids: 1 }, Duel { losses: 1 }]
  expect tally.landings_of(:honey) == Landings { cocked: 1 }
}

test "forgetting a die keeps the duel between the other two" {
  var tally = Tally()
  tally.record(nine_six_three)
  tally.forget(:coral)
  expect tally.duels == [Duel {}, Duel { wins: 1 }, Duel {}]
  expect Die.all.map(die => tally.landings_of(die).thrown()) == [0, 1, 1]
}

test "a lead is too close to call until luck can't explain it" {
  expect Duel {}.lead() == :too_close
  expect Duel { wins: 9 }.lead() == :too_close
  expect Duel { wins: 10 }.lead() == :ahead
  expect Duel { wins: 35, losses: 65, voids: 900 }.lead() == :too_close
  expect Duel { wins: 34, losses: 66 }.lead() == :behind
}

expect [percent(5, 9), percent(4, 9), percent(1, 200), percent(0, 0)] == [56, 44, 1, none]
