import ./outlook { forecast }

fn Game.wait_until(edit self, year: Int) {
  for _ in @year()..year { @pass_year() }
}

fn news_in(game: Game) -> News { news_of(game, forecast(game.forest)) }

test "the first news is of the 7s, and it's over once they have been carried" {
  var game = Game()
  while news_in(game).is_empty() { game.pass_year() }
  expect game.year() == 7 and news_in(game) == News { newborn: [7] }
  game.perform(:carry(0, 2, 7, :all))
  expect news_in(game).is_empty()
}

test "there's a warning in the last year in which a cycle can be saved" {
  // The 5s are all eaten in year 126.
  var game = Game()
  game.wait_until(116)
  expect news_in(game).is_empty()
  game.wait_until(121)
  expect news_in(game) == News { failing: [5] }
  game.perform(:carry(1, 2, 5, :half))
  expect news_in(game).is_empty()
}

test "a wood's fall is news for a year, or until it's replanted" {
  var game = Game()
  game.wait_until(7)
  game.perform(:carry(0, 2, 7, :all))
  game.wait_until(89)
  expect news_in(game).is_empty()
  game.pass_year()
  expect news_in(game) == News { fallen: [4] }

  var left_bare = copy game
  left_bare.pass_year()
  game.perform(:plant(4))
  expect news_in(left_bare).is_empty() and news_in(game).is_empty()
}

// The forest in year 13, when the 3s and 4s of Elm Ridge lay the last 7s that there will be.
fn game_with_late_sevens() -> Game {
  var game = Game()
  game.wait_until(4)
  game.perform(:carry(0, 4, 3, :half))
  game.wait_until(13)
  game
}

test "hybrids of a cycle that the forest already has can be its last chance" {
  game = game_with_late_sevens()
  expect count_of_cycle(game.forest.groves[4].twigs(), 7) == 9999
  expect news_in(game) == News { failing: [7] }
}
