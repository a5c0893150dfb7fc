import ./game { Game }

fn game_in(year: Int) -> Game {
  var game = Game()
  while game.year() < year { game.pass_year() }
  game
}

fn prospects_in(game: Game, site: Site) -> List<Prospect> {
  game.forest.groves[site].broods.map(brood => prospect(brood, site, forecast(game.forest)))
}

test "the forecast is what then happens" {
  foreseen = forecast(game_in(5).forest)
  expect foreseen.size == 140
  expect foreseen[..56] == game_in(61).history[5..]
}

test "the forecast stops at the thousandth year" {
  var forest = Forest()
  for _ in 0..997 { _ = forest.pass_year() }
  expect forecast(forest).map(year => year.number) == [998, 999, 1000]
}

test "the first collision is between the first grove's 3s and 4s" {
  expect collisions(forecast(Game().forest))[0]
    == Collision { year: 7, site: 0, cycles: [3, 4], hybrids: [7] }
}

test "broods that come up in the same year in different groves don't collide" {
  // In year 21 the second grove has its 5s, and the fifth its 4s.
  expect collisions(forecast(Game().forest)).all(collision => collision.site == 0)
}

test "a short cycle that stays in one place is eaten in the end" {
  expect prospects_in(Game(), 1) == [Prospect { fate: :eaten(126), meeting: none }]
}

test "a twig's prospect elsewhere tells of the brood that it would meet there" {
  // The 5s come up in years 6, 11, 16 and 21, and the 4s in 5, 9, 13, 17 and 21.
  expect try_carrying(Game().forest, 1, 4, 5, :all)?.prospect.meeting
    == Collision { year: 21, site: 4, cycles: [4, 5], hybrids: [9] }
  expect try_carrying(Game().forest, 1, 3, 5, :all) is none
}

test "a line ends when it comes up after its wood has fallen" {
  // The fifth grove's wood falls in year 90, and the 7s come up in year 91.
  var game = game_in(7)
  game.perform(:carry(0, 2, 7, :all))
  while game.year() < 77 { game.pass_year() }
  expect try_carrying(game.forest, 2, 4, 7, :all)?.prospect.fate == :no_twigs(91)
}

test "a line fades if the birds leave too few to fill a twig" {
  (emerged, survivors) =
    (Brood { cycle: 5, laid: 1, count: 1020 }, Brood { cycle: 5, laid: 1, count: 20 })
  summer = Summer {
    birds: 40,
    room: 40_000,
    emerged: [emerged],
    survivors: [survivors],
    clutches: [],
  }

  expect prospect(emerged, 0, [Year { number: 6, summers: [summer] }]).fate == :fades(6)
}

test "a twig's trial names the broods that would suffer for it" {
  // The fifth grove's 4s would be eaten in year 25, and not 65.
  expect try_carrying(Game().forest, 1, 4, 5, :all)?.harmed == [4]
  expect try_carrying(Game().forest, 1, 2, 5, :all)?.harmed == []
}
