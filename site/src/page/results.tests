test "the news names the dice that were dented, in the circle's order" {
  expect news_of_dents([]) == ""
  expect news_of_dents([:sky]) == "Sky was dented, so its tallies start again."
  expect news_of_dents([:sky, :coral]) == "Coral and Sky were dented, so their tallies start again."
}
