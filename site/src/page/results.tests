test "the news names the dice that were dented, in the circle's order" {
  expect news_of_dents([]) == ""
  expect news_of_dents([:sky]) == "Sky was dented, so its tallies start again."
  expect news_of_dents([:sky, :coral]) == "Coral and Sky were dented, so their tallies start again."
}

test "each cocked die is named with its reason, and no other die is" {
  expect reasons_in(Round { landings: [:on(:top), :on(:left), :on(:back)] }) == []
  expect reasons_in(Round {
    landings: [:on(:bottom), :cocked(:showing_another), :cocked(:off_the_felt)],
  })
    == [
      "Honey is cocked: the number that it rests on isn't the one that shows most from above.",
      "Sky is cocked: it isn't touching the felt.",
    ]
  expect reasons_in(Round { landings: [:cocked(:moving), :on(:top), :cocked(:no_face_down)] }) == [
    "Coral is cocked: it was still moving when time ran out.",
    "Sky is cocked: no face is clearly down.",
  ]
}
