import ../words
import ./game { Journal }
import ./helpers { Turn, game_of, play_turns, wait_until }
import ./long_game { long_game_in, long_game_until }

// Each is the carry's year, cycle, and initials of its woods, then the eggs and their year.
fn listed(journal: Journal, wanted: Cycle) -> List<Text> {
  best_plans(game_of(journal).forest, wanted).map(plan => {
    Carry { year, from, to, cycle } = plan.carry
    "{year}: {cycle}s {"ABCDEF"[from..from + 1]}{"ABCDEF"[to..to + 1]}, {plan.eggs} in {plan.year}"
  })
}

test "a new forest's plans" {
  expect listed(Journal {}, 9)
    == ["3: 4s AB, 9999 in 11", "1: 5s BA, 6400 in 11", "1: 4s EB, 10000 in 21"]
  expect listed(Journal {}, 11) == ["7: 7s AE, 9518 in 21"]
  expect listed(Journal {}, 13).is_empty()
}

test "a collision that's coming anyway is no plan's" {
  expect listed(Journal {}, 7)[0] == "1: 3s AE, 10000 in 13"
  expect best_plans(Game().forest, 7).all(plan => plan.year != 7 or plan.carry.to != 0)
  expect listed(Journal { year: 8 }, 7)[0] == "9: 4s EA, 9314 in 13"
  expect listed(Journal { year: 20 }, 7).is_empty()
}

test "the long game's plans" {
  expect listed(long_game_until(600), 6)
    == ["601: 13s AD, 9999 in 640", "602: 19s DA, 9999 in 640", "604: 11s DE, 10000 in 736"]
  expect listed(long_game_until(600), 8).is_empty()
  expect listed(long_game_until(970), 4)
    == ["978: 13s CB, 10000 in 991", "974: 17s BC, 9999 in 991"]
  expect listed(long_game_until(979), 4).is_empty()
}

test "an ended game has no plans" {
  for journal in [Journal { year: 126 }, long_game_until(1000)] {
    for wanted in 2..=19 { expect listed(journal, wanted).is_empty() }
  }
}

// The slow model. It makes every move that there is in a whole game, and watches what comes of it.
fn plans_by_playing(game: Game) -> List<Plan> {
  now = game.year()
  var plans = List<Plan>(), usual = copy game, waited = copy game
  wait_until(edit usual, now + 140)
  while not waited.is_over() and waited.year() <= now + 19 {
    for from in 0..6 {
      for to in 0..6 {
        for cycle in waited.forest.groves[from].broods.map(brood => brood.cycle).sorted() {
          var moved = copy waited
          moved.perform(:carry(from, to, cycle, :all)) catch _ { continue }
          carry = Carry { year: waited.year(), from, to, cycle }
          wait_until(edit moved, now + 140)
          plans.append(plans_seen(carry, moved.history, usual.history))
        }
      }
    }

    waited.pass_year()
  }

  plans
}

fn plans_seen(carry: Carry, history: [Year], usual: [Year]) -> List<Plan> {
  var plans = List<Plan>()
  for year in history[carry.year..] {
    summer = year.summers[carry.to]
    parents = summer.emerged.map(brood => brood.cycle).sorted()
    anyway = usual.get(year.number - 1).map(other => other.summers[carry.to].clutches) else []
    for eggs in summer.clutches {
      if parents.size < 2 or parents.has(eggs.cycle) or eggs.count < 1500 { continue }
      if anyway.any(other => other.cycle == eggs.cycle and other.count >= 1500) { continue }
      if plans.any(plan => plan.wanted == eggs.cycle) { continue }
      plans.push(Plan { wanted: eggs.cycle, carry, year: year.number, parents, eggs: eggs.count })
    }
  }

  plans
}

fn first_three(take plans: List<Plan>) -> List<Plan> {
  plans.sort_by(plan => words.grove_name(plan.carry.to))
  plans.sort_by(plan => words.grove_name(plan.carry.from))
  plans.sort_by(plan => plan.carry.cycle)
  plans.sort_by(plan => plan.carry.year)
  plans.sort_by(plan => -plan.eggs)
  plans.sort_by(plan => plan.year)
  var counted = List<Plan>()
  for plan in plans {
    if not counted.any(other => (other.year, other.carry.to) == (plan.year, plan.carry.to)) {
      counted.push(plan)
    }
  }

  counted.first_items(3)
}

fn expect_as_played(game: Game) {
  played = plans_by_playing(game)
  for wanted in 2..=19 {
    expect best_plans(game.forest, wanted)
      == first_three(played.filter(plan => plan.wanted == wanted))
  }

  for plan in played { expect judge(game.forest, plan.wanted, plan.carry) == plan }
}

test "the long game's plans are those that are found by making every move and watching" {
  set_time_limit(2m)

  // These have a busy forest, woods about to fall, a quiet one, and the end in sight.
  expect_as_played(long_game_in(each(1, 22, 80, 205, 600, 975)))
}

test "so are a drawn game's" (turns: List<Turn>) {
  set_time_limit(2m)
  var latest = Game()
  play_turns(turns.first_items(12), game => latest = game)
  expect_as_played(latest)
}

test "a carry is no plan once its year has gone, or while it's over 19 years off" {
  carry = Carry { year: 604, from: 3, to: 4, cycle: 11 }
  expect judge(long_game_in(604).forest, 6, carry)?.year == 736
  expect judge(long_game_in(605).forest, 6, carry) is none
  far_off = Carry { year: 21, from: 4, to: 1, cycle: 4 }
  expect judge(game_of(Journal { year: 2 }).forest, 9, far_off)?.eggs == 9989
  for year in [Int.min_value(), 21, Int.max_value()] {
    expect judge(Game().forest, 9, Carry { ..far_off, year }) is none
  }
}

test "nor is it one while its collision is beyond today's forecast" {
  journal = long_game_until(600)
  carry = Carry { year: 604, from: 3, to: 4, cycle: 11 }
  expect judge(game_of(Journal { ..journal, year: 596 }).forest, 6, carry)?.year == 736
  expect judge(game_of(Journal { ..journal, year: 595 }).forest, 6, carry) is none
}
