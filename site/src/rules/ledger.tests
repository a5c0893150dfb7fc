import ./helpers { Turn, game_in, play_turns }
import ./long_game { long_game_in }
import ./mating { every_cycle }

test "the ledger after seven years, worked by hand" {
  game = game_in(7)
  expect ledger_of(game) == [
    Lineage { cycle: 3, first_seen: 1, last_swarm: 7, swarms: 3, waiting: 10_000 },
    Lineage { cycle: 4, first_seen: 1, last_swarm: 7, swarms: 4, waiting: 50_000 },
    Lineage { cycle: 5, first_seen: 1, last_swarm: 6, swarms: 2, waiting: 40_000 },
    Lineage { cycle: 7, first_seen: 7, last_swarm: none, swarms: 0, waiting: 10_000 },
  ]
}

test "a cycle that has died out stays in the ledger" {
  game = game_in(22)
  expect ledger_of(game).map(lineage => lineage.is_living()) == [false, true, true, false]
}

// This goes through the whole history afresh for each cycle.
fn plain_lineage(game: Game, cycle: Cycle) -> Lineage? {
  var seen = List<Int>(), swarms = List<Int>()
  for year in game.history {
    for summer in year.summers {
      came_up = summer.emerged.any(brood => brood.cycle == cycle)
      if came_up { swarms.push(year.number) }
      if came_up or summer.clutches.any(clutch => clutch.cycle == cycle) { seen.push(year.number) }
    }
  }

  broods = game.forest.groves.flat_map(grove => grove.broods.filter(brood => brood.cycle == cycle))
  Lineage {
    cycle,
    first_seen: try seen.min(),
    last_swarm: swarms.max(),
    swarms: swarms.size,
    waiting: broods.sum(brood => Int(brood.count)),
  }
}

fn expect_true_ledger(game: Game) {
  ledger = ledger_of(game)
  expect ledger == every_cycle().filter_map(cycle => plain_lineage(game, cycle))

  // The advice is told what lives by the ledger, so no brood may be missing from it.
  expect ledger.filter(lineage => lineage.is_living()).map(lineage => lineage.cycle)
    == every_cycle().filter(
      cycle => game.forest.groves.any(grove => grove.broods.any(brood => brood.cycle == cycle))
    )
}

test "each year, and after each move, the ledger agrees with a plain count" (turns: List<Turn>) {
  play_turns(turns, expect_true_ledger)
}

test "the ledger agrees with a plain count in a game of a thousand years" {
  expect_true_ledger(long_game_in(each(60, 300, 1000)))
}
