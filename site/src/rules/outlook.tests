import ./game { Game, replay }
import ./grove { Grove }
import ./helpers { Turn, play_long_game, play_turns, watch_for_eggs }
import ./long_game { long_game_until }
import ./mating { every_cycle }

fn game_in(year: Int) -> Game {
  var game = Game()
  while game.year() < year { game.pass_year() }
  game
}

fn prospects_in(game: Game, site: Site) -> List<Prospect> {
  game.forest.groves[site].broods.map(brood => prospect(brood, site, forecast(game.forest)))
}

test "the forecast is what then happens" {
  foreseen = forecast(game_in(5).forest)
  expect foreseen.size == 140
  expect foreseen[..56] == game_in(61).history[5..]
}

test "the forecast stops at the thousandth year" {
  var forest = Forest()
  for _ in 0..997 { _ = forest.pass_year() }
  expect forecast(forest).map(year => year.number) == [998, 999, 1000]
}

test "the first collision is between the first grove's 3s and 4s" {
  expect collisions(forecast(Game().forest))[0]
    == Collision { year: 7, site: 0, cycles: [3, 4], hybrids: [7] }
}

test "broods that come up in the same year in different groves don't collide" {
  // In year 21 the second grove has its 5s, and the fifth its 4s.
  expect collisions(forecast(Game().forest)).all(collision => collision.site == 0)
}

test "a short cycle that stays in one place is eaten in the end" {
  expect prospects_in(Game(), 1) == [Prospect { fate: :eaten(126), meeting: none }]
}

test "a twig's prospect elsewhere tells of the brood that it would meet there" {
  // The 5s come up in years 6, 11, 16 and 21, and the 4s in 5, 9, 13, 17 and 21.
  expect try_carrying(Game().forest, 1, 4, 5, :all)?.prospect.meeting
    == Collision { year: 21, site: 4, cycles: [4, 5], hybrids: [9] }
  expect try_carrying(Game().forest, 1, 3, 5, :all) is none
}

test "a line ends when it comes up after its wood has fallen" {
  // The fifth grove's wood falls in year 90, and the 7s come up in year 91.
  var game = game_in(7)
  game.perform(:carry(0, 2, 7, :all))
  while game.year() < 77 { game.pass_year() }
  expect try_carrying(game.forest, 2, 4, 7, :all)?.prospect.fate == :no_twigs(91)
}

test "a line fades if the birds leave too few to fill a twig" {
  (emerged, survivors) =
    (Brood { cycle: 5, laid: 1, count: 1020 }, Brood { cycle: 5, laid: 1, count: 20 })
  summer = Summer {
    birds: 40,
    room: 40_000,
    emerged: [emerged],
    survivors: [survivors],
    clutches: [],
  }

  expect prospect(emerged, 0, [Year { number: 6, summers: [summer] }]).fate == :fades(6)
}

test "a twig's trial names the broods that would suffer for it" {
  // The fifth grove's 4s would be eaten in year 25, and not 65.
  expect try_carrying(Game().forest, 1, 4, 5, :all)?.harmed == [4]
  expect try_carrying(Game().forest, 1, 2, 5, :all)?.harmed == []
}

test "an end is near from thirty years before it" {
  expect Fate.eaten(40).is_near(10) and not Fate.eaten(40).is_near(9)
  expect not Fate.lasts.is_near(10)
}

test "a line that's eaten up in a clearing is put down to the birds" {
  var grove = Grove(0, none, [Brood { cycle: 2, laid: -1, count: 900 }])
  brood = copy grove.broods[0]
  expect prospect(brood, 0, [Year { number: 1, summers: [grove.pass_year()] }]).fate == :eaten(1)
}

// The plain versions below don't use the forecast. They let one grove's years pass, and watch.
fn years_to_watch(grove: Grove) -> Int { min(140, 1000 - grove.year) }

fn collision_seen(summer: Summer, year: Int, site: Site) -> Collision? {
  var cycles = List<Cycle>(), hybrids = List<Cycle>()
  if summer.emerged.is_empty() { return none }
  for cycle in 2..=19 {
    if summer.emerged.any(brood => brood.cycle == cycle) {
      cycles.push(cycle)
    } else if summer.clutches.any(clutch => clutch.cycle == cycle) {
      hybrids.push(cycle)
    }
  }

  if cycles.size < 2 { none } else { Collision { year, site, cycles, hybrids } }
}

fn collisions_seen(forest: Forest) -> List<Collision> {
  var seen = List<Collision>()
  for site, now in forest.groves {
    var grove = copy now
    for _ in 0..years_to_watch(now) {
      summer = grove.pass_year()
      if collision_seen(summer, grove.year, site) is some(collision) { seen.push(collision) }
    }
  }

  seen.sorted_by(collision => (collision.year, collision.site))
}

fn prospect_seen(take grove: Grove, site: Site, brood: Brood) -> Prospect {
  var laid = brood.laid, meetings = List<Collision>(), fate = Fate.lasts
  for _ in 0..years_to_watch(grove) {
    summer = grove.pass_year()
    left = summer.survivors.first_where(left => left.cycle == brood.cycle and left.laid == laid)
      else continue
    if collision_seen(summer, grove.year, site) is some(collision) { meetings.push(collision) }
    laid = grove.year
    if grove.twigs().any(twig => twig.cycle == brood.cycle) { continue }
    fate = if left.count == 0 {
      :eaten(laid)
    } else if grove.room() == 0 {
      :no_twigs(laid)
    } else {
      :fades(laid)
    }

    break
  }

  Prospect { fate, meeting: meetings.first() }
}

fn expect_true_outlook(game: Game) {
  foreseen = forecast(game.forest)
  expect collisions(foreseen) == collisions_seen(game.forest)
  for site, grove in game.forest.groves {
    for brood in grove.broods {
      expect prospect(brood, site, foreseen) == prospect_seen(grove, site, brood)
    }
  }
}

test "each year, and after each move, the collisions and fates are those that then come" (
  turns: List<Turn>,
) {
  play_turns(turns, expect_true_outlook)
}

test "the collisions and fates are true all through a game of a thousand years" {
  set_time_limit(2m)
  play_long_game(expect_true_outlook)
}

fn last_year_seen(grove: Grove, site: Site, brood: Brood) -> Int {
  match prospect_seen(grove, site, brood).fate {
    :lasts => Int.max_value()
    :eaten(year) | :no_twigs(year) | :fades(year) => year
  }
}

// This makes the move in earnest.
fn trial_seen(take game: Game, from: Site, to: Site, cycle: Cycle, share: Share) -> Trial? {
  before = copy game.forest.groves[to]
  game.perform(:carry(from, to, cycle, share)) catch _ { return none }
  after = game.forest.groves[to]
  var harmed = List<Cycle>()
  for other in 2..=19 {
    if before.broods.any(
      brood => brood.cycle == other
        and last_year_seen(after, to, brood) < last_year_seen(before, to, brood)
    ) {
      harmed.push(other)
    }
  }

  Trial { prospect: prospect_seen(after, to, Brood { cycle, laid: game.year(), count: 0 }), harmed }
}

test "what each wood says of a twig in hand is what comes of hanging it there" {
  set_time_limit(2m)
  game = replay(long_game_until(each(7, 11, 21, 35, 56, 68, 146, 159, 276, 967)))
    else panic("the game can't be replayed")
  for from, grove in game.forest.groves {
    for twig in grove.twigs() {
      for to in 0..6 {
        for share in [Share.all, :half] {
          expect try_carrying(game.forest, from, to, twig.cycle, share)
            == trial_seen(game, from, to, twig.cycle, share)
        }
      }
    }
  }
}

fn expect_true_layings(game: Game) {
  foreseen = forecast(game.forest)
  for cycle in every_cycle() {
    seen = watch_for_eggs(game, cycle).map(((year, site)) => Laying { year, site })
    is_in_sight = seen is some(laying) and laying.year <= game.year() + 140
    expect next_laying(foreseen, cycle) == if is_in_sight { seen } else { none }
  }
}

test "every cycle's next eggs are dated truly, to the end of a thousand years" {
  for year in [1, 45, 300, 600, 861, 990, 999, 1000] {
    expect_true_layings(replay(long_game_until(year)) else panic("the game can't be replayed"))
  }
}
