import ./brood { Brood }
import ./collisions { collisions_in }
import ./game { Game }
import ./grove { Summer }
import ./helpers { Turn, eggs_in_twigs, play_long_game, play_turns, watch_for_eggs }
import ./ledger { ledger_of }
import ./long_game { long_game_in }
import ./outlook

fn open_honors(wanted: [Honor]) -> List<Standing> {
  wanted.map(honor => Standing { honor, year: none, is_earned: false })
}

// The advice for a forest that has never lost a cycle.
fn advice_for(wanted: [Honor], living: [Cycle], forecast: [Year]) -> Advice? {
  advise(open_honors(wanted), living, living, forecast)
}

test "a new keeper is told of the 7s that are on their way" {
  expect advice_for(Honor.all, [3, 4, 5], outlook.forecast(Game().forest))?.hint
    == :breed(:await_birth(Laying { year: 7, years_away: 6, site: 0, is_first: true }))
}

test "a cycle can be bred from a sum or a difference of living ones" {
  expect advice_for([:elevens], [2, 4, 7, 13], [])?.hint == :breed(:cross([(4, 7), (2, 13)]))
}

// Quiet years from year 2 on, until one in which the fewest 11s that fill a twig are laid.
fn elevens_laid_in(years_ahead: Int) -> List<Year> {
  laid = 1 + years_ahead
  summer = Summer {
    birds: 40,
    room: 40_000,
    emerged: [],
    survivors: [],
    clutches: [Brood { cycle: 11, laid, count: 100 }],
  }

  List.filled_by(years_ahead - 1, at => Year { number: at + 2, summers: [] })
    + [Year { number: laid, summers: [summer] }]
}

test "a cycle that is already in the forest needs shelter, if it lays within its cycle" {
  expect advice_for([:elevens], [4, 7, 11], elevens_laid_in(each(1, 11)))?.hint == :shelter
}

test "a cycle that won't lay within its cycle has to be bred again" {
  expect advice_for([:elevens], [4, 7, 11], [])?.hint == :breed_more(:cross([(4, 7)]))
  expect advice_for([:elevens], [4, 7, 11], elevens_laid_in(12))?.hint
    == :breed_more(:await_birth(Laying { year: 13, years_away: 12, site: 0, is_first: false }))
}

test "a cycle that can't be bred yet gives way only to one that can" {
  wanted = [Honor.elevens, :thirteens, :millennium]
  expect advice_for(wanted, [4, 9], [])
    == Advice { honor: :thirteens, hint: :breed(:cross([(4, 9)])) }
  expect advice_for(wanted, [4, 5], []) == Advice { honor: :elevens, hint: :breed(:out_of_reach) }
}

test "a cycle that won't lay again isn't passed over, even if it can't be bred" {
  doomed = Hint.breed_more(:out_of_reach)
  expect advice_for([:elevens, :thirteens], [4, 9, 11], [])
    == Advice { honor: :elevens, hint: doomed }
  expect advice_for([:elevens, :thirteens], [13], []) == Advice { honor: :thirteens, hint: doomed }
}

test "a cycle that won't lay again still counts as a parent" {
  expect advice_for([:sevens], [7, 14], [])?.hint == :breed_more(:cross([(7, 14)]))
}

test "eggs that are due after year 1,000 won't lay again, and those due in it will" {
  // The 11s last come up in year 1,000, and the 13s in 991.
  game = long_game_in(991)
  living: List<Cycle> = [11, 13, 17, 19]
  forecast = outlook.forecast(game.forest)
  expect advice_for([:elevens], living, forecast)?.hint == :shelter
  expect advice_for([:thirteens], living, forecast)?.hint == :breed_more(:out_of_reach)
}

test "there's no advice for a keeper who is on course for everything" {
  expect advise([Standing { honor: :sevens, year: 21, is_earned: false }], [7], [7], []) is none
}

fn is_in_the_forest(game: Game, cycle: Cycle) -> Bool {
  game.forest.groves.any(grove => grove.broods.any(brood => brood.cycle == cycle))
}

// This doesn't use the forecast. It lets the years pass, and looks in the twigs.
fn turns_out_to_lay_again(game: Game, cycle: Cycle) -> Bool {
  var forest = copy game.forest
  for _ in 0..min(cycle, 1000 - game.year()) {
    _ = forest.pass_year()
    if eggs_in_twigs(forest, cycle) > 0 { return true }
  }

  false
}

// It asks about every chorus, whichever one the strip would suggest.
fn expect_true_advice(game: Game) {
  ledger = ledger_of(game)
  living = ledger.filter(lineage => lineage.is_living()).map(lineage => lineage.cycle)
  ever_had = ledger.map(lineage => lineage.cycle)
  forecast = outlook.forecast(game.forest)
  coming = collisions_in(forecast)
  for honor in Honor.all {
    cycle = honor.cycle else continue
    advice =
      advise(open_honors([honor]), living, ever_had, forecast) else panic("there's no advice")
    (is_here, lays) = (is_in_the_forest(game, cycle), turns_out_to_lay_again(game, cycle))
    expect (advice.hint == :shelter) == (is_here and lays)
    expect (advice.hint is :breed_more(_)) == (is_here and not lays)
    if advice.hint is :breed(breeding) | :breed_more(breeding) {
      collision = coming.first_where(other => other.hybrids.has(cycle))
      expect (breeding is :await_birth(_)) == (collision is not none)
      :await_birth(laying) = breeding else continue
      expect collision?.year == laying.year and collision?.site == laying.site
      expect watch_for_eggs(game, cycle) == (laying.year, laying.site)
      expect laying.is_first == game.history.all(year => year.eggs_of(cycle) == 0)
    }
  }
}

test "each year, and after each move, the advice agrees with what then happens" (
  turns: List<Turn>,
) {
  play_turns(turns, expect_true_advice)
}

test "the advice is true all through a game of a thousand years" {
  play_long_game(expect_true_advice)
}
