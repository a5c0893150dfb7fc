import ./helpers { watch_for_eggs }
import ./long_game { long_game_in }
import ./mating { every_cycle }
import ./outlook { forecast }

fn expect_true_layings(game: Game) {
  foreseen = forecast(game.forest)
  for cycle in every_cycle() {
    seen = watch_for_eggs(game, cycle).map(((year, site)) => Laying {
      year,
      years_away: year - game.year(),
      site,
      is_first: cycle > 5,
    })

    is_in_sight = seen is some(laying) and laying.year <= game.year() + 140
    expect next_laying(foreseen, cycle, [2, 3, 4, 5]) == if is_in_sight { seen } else { none }
  }
}

test "every cycle's next eggs are dated truly, to the end of a thousand years" {
  for year in [1, 45, 300, 600, 861, 990, 999, 1000] { expect_true_layings(long_game_in(year)) }
}
