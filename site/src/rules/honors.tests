import ./brood { Brood }
import ./grove { Summer }
import ./helpers { game_in, wait_until }
import ./long_game { long_game_in }
import ./outlook { forecast }

fn standing_of(game: Game, honor: Honor) -> (Int?, Bool) {
  standing = standings(game, forecast(game.forest))[Int(honor)]
  (standing.year, standing.is_earned)
}

test "a new keeper has earned nothing, and is on course for nothing" {
  expect standings(Game(), forecast(Game().forest)).all(standing => standing.year is none)
}

test "the 7s are on course once they are carried, and earned when enough of them sing" {
  var game = game_in(7)
  game.perform(:carry(0, 2, 7, :all))
  expect standing_of(game, :foster) == (some(7), true)

  // Only 9,000 survive in year 14, which is short of a chorus.
  expect standing_of(game, :sevens) == (some(21), false)
  wait_until(edit game, 21)
  expect standing_of(game, :sevens) == (some(21), true)
  expect standing_of(game, :planter).0 is none
}

fn heard(years: [(Int, Cycle)]) -> List<Chorus> {
  years.map(((year, cycle)) => Chorus { year, cycle })
}

test "cycles count as heard together only within the stretch" {
  expect first_heard_together(heard([(5, 13), (6, 17), (18, 13), (18, 17)]), [13, 17]) == 18
  expect first_heard_together(heard([(1, 11), (19, 13)]), [11, 13], within: 19) == 19
  expect first_heard_together(heard([(1, 11), (20, 13)]), [11, 13], within: 19) is none
}

// The year that a new keeper is on course for, if just these choruses are foreseen.
fn year_given(honor: Honor, choruses: [(Int, Cycle)], count: Size = 10_000) -> Int? {
  foreseen = choruses.map(((number, cycle)) => {
    brood = Brood { cycle, laid: number - cycle, count }
    summer = Summer { birds: 40, room: 0, emerged: [brood], survivors: [brood], clutches: [] }
    Year { number, summers: [summer] }
  })

  standings(Game(), foreseen)[Int(honor)].year
}

test "each chorus is of the cycle that its task names, and dates from the first 10,000" {
  for honor in Honor.all {
    cycle = honor.cycle else continue
    expect honor.task == "Raise a chorus of {cycle}s."
    expect year_given(honor, [(20, 5), (30, cycle), (60, cycle)]) == 30
    expect year_given(honor, [(30, cycle)], count: 9999) is none
  }
}

test "the four long broods have all to be heard within 19 years" {
  four: List<(Int, Cycle)> = [(21, 11), (25, 13), (30, 17), (39, 19)]
  expect year_given(:four_primes, four) == 39
  expect year_given(:four_primes, [(20, 11), (25, 13), (30, 17), (39, 19)]) is none

  var three = copy four
  _ = three.remove(each(0..4))
  expect year_given(:four_primes, three) is none
}

test "the great year takes 13s and 17s in the very same summer" {
  expect year_given(:great_year, [(30, 13), (30, 17)]) == 30
  expect year_given(:great_year, [(30, 13), (31, 17)]) is none
  expect year_given(:great_year, [(30, 11), (30, each(13, 17))]) is none
}

test "a brood that's due in year 1,000 isn't enough for the thousand summers" {
  // The 19s are left under a wood that will fall, so the 11s of year 989 are the last to be due.
  var game = long_game_in(963)
  game.perform(:carry(0, 4, 19, :all))
  wait_until(edit game, 988)
  expect not lives_to_the_end(game, forecast(game.forest)[..2])
  expect lives_to_the_end(game, forecast(game.forest)[..3])

  game.pass_year()
  expect game.forest.groves[0].twigs().map(twig => twig.due()) == [1000]
  expect not lives_to_the_end(game, [])
}
