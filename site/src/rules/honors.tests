import ./outlook { forecast }

fn standing_of(game: Game, honor: Honor) -> (Int?, Bool) {
  standing = standings(game, forecast(game.forest))[Int(honor)]
  (standing.year, standing.is_earned)
}

test "a new keeper has earned nothing, and is on course for nothing" {
  expect standings(Game(), forecast(Game().forest)).all(standing => standing.year is none)
}

test "the 7s are on course once they are carried, and earned when enough of them sing" {
  var game = Game()
  for _ in 2..=7 { game.pass_year() }
  game.perform(:carry(0, 2, 7, :all))
  expect standing_of(game, :foster) == (some(7), true)

  // Only 9,000 survive in year 14, which is short of a chorus.
  expect standing_of(game, :sevens) == (some(21), false)
  for _ in 8..=21 { game.pass_year() }
  expect standing_of(game, :sevens) == (some(21), true)
  expect standing_of(game, :planter).0 is none
}

fn heard(years: [(Int, Cycle)]) -> List<Chorus> {
  years.map(((year, cycle)) => Chorus { year, cycle })
}

test "cycles count as heard together only within the stretch" {
  expect first_heard_together(heard([(5, 13), (6, 17), (18, 13), (18, 17)]), [13, 17]) == 18
  expect first_heard_together(heard([(1, 11), (19, 13)]), [11, 13], within: 19) == 19
  expect first_heard_together(heard([(1, 11), (20, 13)]), [11, 13], within: 19) is none
}
