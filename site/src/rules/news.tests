import ./helpers { Turn, eggs_in_twigs, game_in, play_long_game, play_turns, wait_until }
import ./outlook { forecast }

fn news_in(game: Game) -> News { news_of(game, forecast(game.forest)) }

test "the first news is of the 7s, and it's over once they have been carried" {
  var game = Game()
  while news_in(game).is_empty() { game.pass_year() }
  expect game.year() == 7 and news_in(game) == News { newborn: [7] }
  game.perform(:carry(0, 2, 7, :all))
  expect news_in(game).is_empty()
}

test "there's a warning in the last year in which a cycle can be saved" {
  // The 5s are all eaten in year 126.
  var game = game_in(116)
  expect news_in(game).is_empty()
  wait_until(edit game, 121)
  expect news_in(game) == News { last_chances: [5] }
  game.perform(:carry(1, 2, 5, :half))
  expect news_in(game).is_empty()
}

test "a wood's fall is news for a year, or until it's replanted" {
  var game = game_in(7)
  game.perform(:carry(0, 2, 7, :all))
  wait_until(edit game, 89)
  expect news_in(game).is_empty()
  game.pass_year()
  expect news_in(game) == News { fallen: [4] }

  var left_bare = copy game
  left_bare.pass_year()
  game.perform(:plant(4))
  expect news_in(left_bare).is_empty() and news_in(game).is_empty()
}

// The forest in year 13, when the 3s and 4s of Elm Ridge lay the last 7s that there will be.
fn game_with_late_sevens() -> Game {
  var game = game_in(4)
  game.perform(:carry(0, 4, 3, :half))
  wait_until(edit game, 13)
  game
}

test "hybrids of a cycle that the forest already has can be its last chance" {
  game = game_with_late_sevens()
  expect count_of_cycle(game.forest.groves[4].twigs(), 7) == 9999
  expect news_in(game) == News { last_chances: [7] }
}

test "eggs that are saved at their last chance go on to lay" {
  var game = game_with_late_sevens()
  game.perform(:carry(4, 2, 7, :all))
  expect news_in(game).is_empty()
  wait_until(edit game, 20)
  expect count_of_cycle(game.forest.groves[2].twigs(), 7) == 35_992
}

test "doomed eggs aren't a last chance if their cycle will lay elsewhere" {
  var game = game_in(4)
  game.perform(:carry(0, 4, 3, :half))
  wait_until(edit game, 7)
  game.perform(:carry(0, 2, 7, :all))
  wait_until(edit game, 13)
  expect count_of_cycle(game.forest.groves[4].twigs(), 7) == 9999 and news_in(game).is_empty()
  game.pass_year()
  expect count_of_cycle(game.forest.groves[2].twigs(), 7) == 31_552
}

test "new hybrids get their warning once they have been carried, if they're still lost" {
  // Left in Alder Hollow, they're all eaten in year 14.
  var game = game_in(7)
  expect turns_out_to_be_last_chance(game, 7) and news_in(game) == News { newborn: [7] }

  // The sixteenth that stays in Chestnut Dell is too few to get past its birds.
  game.perform(:carry(0, 2, 7, :half))
  for _ in 0..3 { game.perform(:carry(2, 0, 7, :half)) }
  expect news_in(game) == News { last_chances: [7] }
}

// This doesn't use the forecast or the history. It lets the years pass, and looks in the twigs.
fn turns_out_to_be_last_chance(game: Game, cycle: Cycle) -> Bool {
  if eggs_in_twigs(game.forest, cycle) < 1500 or game.year() + cycle > 1000 { return false }
  var forest = copy game.forest
  for _ in 0..cycle {
    _ = forest.pass_year()
    if eggs_in_twigs(forest, cycle) >= 1500 { return false }
  }

  true
}

fn expect_true_warnings(game: Game) {
  news = news_in(game)
  lost = every_cycle().filter(cycle => turns_out_to_be_last_chance(game, cycle))
  expect news.last_chances == lost.filter(cycle => not news.newborn.has(cycle))
}

test "each year, and after each move, the warnings are of just the cycles that are then lost" (
  turns: List<Turn>,
) {
  play_turns(turns, expect_true_warnings)
}

test "the warnings are true all through a game of a thousand years" {
  play_long_game(expect_true_warnings)
}

// Lets a year pass, and compares its news with the forest as it was the year before.
fn expect_true_news(before: Game) {
  var game = copy before
  game.pass_year()
  if game.is_over() { return }
  news = news_in(game)
  for site, grove in game.forest.groves {
    expect news.fallen.has(site)
      == (before.forest.groves[site].wood is not none and grove.wood is none)
  }

  expect news.newborn == every_cycle().filter(
    cycle => eggs_in_twigs(game.forest, cycle) >= 1500
      and before.forest.groves.all(grove => grove.broods.all(brood => brood.cycle != cycle))
  )
}

test "a hybrid is new if the forest had none the year before, and a wood has fallen if it stood" (
  turns: List<Turn>,
) {
  play_turns(turns, expect_true_news)
}

test "the news of hybrids and woods is true all through a game of a thousand years" {
  play_long_game(expect_true_news)
}

test "a silent forest is turned back to its last 1,500 eggs, and not to a few that came later" {
  // Of the last 6,016 5s, 1,128 end up in Chestnut Dell, where the birds leave 64 pairs.
  var game = game_in(121)
  game.perform(:carry(1, 2, 5, :all))
  for _ in 0..2 { game.perform(:carry(2, 1, 5, :half)) }
  game.perform(:carry(2, 0, 5, :half))
  game.perform(:carry(0, 2, 5, :half))
  wait_until(edit game, 126)
  expect eggs_in_twigs(game.forest, 5) == 512
  wait_until(edit game, 131)
  expect game.forest.is_silent() and year_to_try_again(game) == 121
}
