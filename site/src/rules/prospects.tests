import ./collisions { collision_seen, years_to_watch }
import ./game { Game }
import ./grove { Grove }
import ./helpers { Turn, game_in, play_long_game, play_turns, wait_until }
import ./long_game { long_game_in }

fn prospects_in(game: Game, site: Site) -> List<Prospect> {
  game.forest.groves[site].broods.map(brood => prospect(brood, site, forecast(game.forest)))
}

test "a short cycle that stays in one place is eaten in the end" {
  expect prospects_in(Game(), 1) == [Prospect { fate: :eaten(126), meeting: none }]
}

test "a twig's prospect elsewhere tells of the brood that it would meet there" {
  // The 5s come up in years 6, 11, 16 and 21, and the 4s in 5, 9, 13, 17 and 21.
  expect try_carrying(Game().forest, 1, 4, 5, :all)?.prospect.meeting
    == Collision { year: 21, site: 4, cycles: [4, 5], hybrids: [9] }
  expect try_carrying(Game().forest, 1, 3, 5, :all) is none
}

test "a line ends when it comes up after its wood has fallen" {
  // The fifth grove's wood falls in year 90, and the 7s come up in year 91.
  var game = game_in(7)
  game.perform(:carry(0, 2, 7, :all))
  wait_until(edit game, 77)
  expect try_carrying(game.forest, 2, 4, 7, :all)?.prospect.fate == :no_twigs(91)
}

test "a line fades if the birds leave too few to fill a twig" {
  (emerged, survivors) =
    (Brood { cycle: 5, laid: 1, count: 1020 }, Brood { cycle: 5, laid: 1, count: 20 })
  summer = Summer {
    birds: 40,
    room: 40_000,
    emerged: [emerged],
    survivors: [survivors],
    clutches: [],
  }

  expect prospect(emerged, 0, [Year { number: 6, summers: [summer] }]).fate == :fades(6)
}

test "a twig's trial names the broods that would suffer for it" {
  // The fifth grove's 4s would be eaten in year 25, and not 65.
  expect try_carrying(Game().forest, 1, 4, 5, :all)?.harmed == [4]
  expect try_carrying(Game().forest, 1, 2, 5, :all)?.harmed == []
}

test "an end is near from thirty years before it" {
  expect Fate.eaten(40).is_near(10) and not Fate.eaten(40).is_near(9)
  expect not Fate.lasts.is_near(10)
}

test "a line that's eaten up in a clearing is put down to the birds" {
  var grove = Grove(0, none, [Brood { cycle: 2, laid: -1, count: 900 }])
  brood = copy grove.broods[0]
  expect prospect(brood, 0, [Year { number: 1, summers: [grove.pass_year()] }]).fate == :eaten(1)
}

// This doesn't use the forecast. It lets one grove's years pass, and watches.
fn prospect_seen(take grove: Grove, site: Site, brood: Brood) -> Prospect {
  var laid = brood.laid, meetings = List<Collision>(), fate = Fate.lasts
  for _ in 0..years_to_watch(grove) {
    summer = grove.pass_year()
    left = summer.survivors.first_where(left => left.cycle == brood.cycle and left.laid == laid)
      else continue
    if collision_seen(summer, grove.year, site) is some(collision) { meetings.push(collision) }
    laid = grove.year
    if grove.twigs().any(twig => twig.cycle == brood.cycle) { continue }
    fate = if left.count == 0 {
      :eaten(laid)
    } else if grove.room() == 0 {
      :no_twigs(laid)
    } else {
      :fades(laid)
    }

    break
  }

  Prospect { fate, meeting: meetings.first() }
}

fn expect_true_fates(game: Game) {
  foreseen = forecast(game.forest)
  for site, grove in game.forest.groves {
    for brood in grove.broods {
      expect prospect(brood, site, foreseen) == prospect_seen(grove, site, brood)
    }
  }
}

test "each year, and after each move, the fates are those that then come" (turns: List<Turn>) {
  play_turns(turns, expect_true_fates)
}

test "the fates are true all through a game of a thousand years" {
  set_time_limit(2m)
  play_long_game(expect_true_fates)
}

fn last_year_seen(grove: Grove, site: Site, brood: Brood) -> Int {
  match prospect_seen(grove, site, brood).fate {
    :lasts => Int.max_value()
    :eaten(year) | :no_twigs(year) | :fades(year) => year
  }
}

// This makes the move in earnest.
fn trial_seen(take game: Game, from: Site, to: Site, cycle: Cycle, share: Share) -> Trial? {
  before = copy game.forest.groves[to]
  game.perform(:carry(from, to, cycle, share)) catch _ { return none }
  after = game.forest.groves[to]
  var harmed = List<Cycle>()
  for other in 2..=19 {
    if before.broods.any(
      brood => brood.cycle == other
        and last_year_seen(after, to, brood) < last_year_seen(before, to, brood)
    ) {
      harmed.push(other)
    }
  }

  Trial { prospect: prospect_seen(after, to, Brood { cycle, laid: game.year(), count: 0 }), harmed }
}

test "what each wood says of a twig in hand is what comes of hanging it there" {
  set_time_limit(2m)
  game = long_game_in(each(7, 11, 21, 35, 56, 68, 146, 159, 276, 967))
  for from, grove in game.forest.groves {
    for twig in grove.twigs() {
      for to in 0..6 {
        for share in [Share.all, :half] {
          expect try_carrying(game.forest, from, to, twig.cycle, share)
            == trial_seen(game, from, to, twig.cycle, share)
        }
      }
    }
  }
}
