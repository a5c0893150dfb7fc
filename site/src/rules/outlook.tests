import ./helpers { game_in }

test "the forecast is what then happens" {
  foreseen = forecast(game_in(5).forest)
  expect foreseen.size == 140
  expect foreseen[..56] == game_in(61).history[5..]
}

test "the forecast stops at the thousandth year" {
  var forest = Forest()
  for _ in 0..997 { _ = forest.pass_year() }
  expect forecast(forest).map(year => year.number) == [998, 999, 1000]
}
