// Why a cycle that lays no eggs for long enough is gone.
part of layings

// A grove's broods are those that it had, and its new clutches. A clutch that had no parent of its
// own cycle is a collision's hybrid.
spec fn accounts_for(before: Grove, summer: Summer, after: Grove, cycle: Cycle) -> Bool {
  is_due = any brood in before.broods {
    brood.cycle == cycle and brood.laid + cycle == before.year + 1
  }

  lays_as_hybrid(summer, cycle) == (has_eggs(summer, cycle) and not is_due)
    and every brood in after.broods {
      brood.cycle != cycle or before.broods.has(brood) or has_eggs(summer, cycle)
    }
}

proof fn holds_in_a_grove(before: Grove, summer: Summer, after: Grove, cycle: Cycle) {
  require follows_the_rules(before, summer, after)
  claim accounts_for(before, summer, after, cycle)

  prove keeps_time(before, summer, after) and mates_at_home(summer, after.year)
}

proof fn holds_in_each_grove(before: Forest, cycle: Cycle) {
  require a_year_on(before) is not none
  claim a_year_on(before) is some((after, year)) and every site, summer in year.summers {
    accounts_for(before.groves[site], summer, after.groves[site], cycle)
  }

  (after, year) = a_year_on(before) else return
  prove every site in 0..6 {
    accounts_for(before.groves[site], year.summers[site], after.groves[site], cycle)
  } by {
    holds_in_a_grove(before.groves[site], year.summers[site], after.groves[site], cycle)
  }
}

// Until it next has eggs, its only broods are those that the forest has today.
proof fn gains_no_brood(forest: Forest, foreseen: [Year], cycle: Cycle, ahead: Int) {
  require is_forecast(foreseen, forest) and 0 <= ahead < foreseen.size
  require has_no_eggs(foreseen[..ahead], cycle)
  decreases ahead
  claim left_alone(forest, ahead) is some(then) and every site in 0..6 {
    every brood in then.groves[site].broods {
      brood.cycle != cycle or (brood.laid <= forest.year and not is_without(forest, cycle))
    }
  }

  if ahead == 0 { return }
  gains_no_brood(forest, foreseen, cycle, ahead - 1)
  before = left_alone(forest, ahead - 1) else return
  holds_in_each_grove(before, cycle)
}
