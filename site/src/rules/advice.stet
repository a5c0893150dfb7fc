// What the keeper might do next.
import ./brood { Cycle }
import ./game { Year }
import ./honors { Honor, Standing }
import ./layings { Laying, has_no_eggs, is_soonest, next_laying }
import ./mating { can_beget, hybrids }

pub type Hint =
  // The honor's own words say it all.
  | plain
  // The cycle is in the forest and will lay again, but won't become a chorus where it is.
  | shelter
  // The cycle is in the forest, but won't lay again.
  | breed_more(Breeding)
  // The forest is without the cycle.
  | breed(Breeding)

// How to come by eggs of a cycle from parents of others.
pub type Breeding = await_birth(Laying) | cross(pairs: List<(Cycle, Cycle)>) | out_of_reach

pub data Advice { honor: Honor, hint: Hint }

// One of the next years, as many as the cycle, has new eggs of it. A forecast begins with next
// year, and never goes past year 1,000.
spec fn will_lay_again(forecast: [Year], cycle: Cycle) -> Bool {
  any ahead, year in forecast {
    ahead < cycle and any summer in year.summers {
      any clutch in summer.clutches { clutch.cycle == cycle and clutch.count > 0 }
    }
  }
}

// A cycle that's in the forest is waited for if it will lay again, and warned of if it won't. No
// other is waited for or warned of.
spec fn is_truthful(hint: Hint, honor: Honor, living: [Cycle], forecast: [Year]) -> Bool {
  cycle = honor.cycle else return hint == :plain
  if not living.has(cycle) { return hint is :breed(_) }
  if will_lay_again(forecast, cycle) { hint == :shelter } else { hint is :breed_more(_) }
}

// The awaited eggs are called the first just when the forest has never had their cycle.
spec fn remembers(hint: Hint, honor: Honor, ever_had: [Cycle]) -> Bool {
  match hint {
    :breed(:await_birth(laying)) | :breed_more(:await_birth(laying)) =>
      honor.cycle is some(cycle) and laying.is_first == not ever_had.has(cycle)
    else => true
  }
}

// Some parents are named, and they're alive and do make the cycle.
spec fn are_parents(pairs: [(Cycle, Cycle)], wanted: Cycle, living: [Cycle]) -> Bool {
  pairs.size > 0 and every pair in pairs {
    living.has(pair.0)
      and living.has(pair.1)
      and pair.0 != pair.1
      and can_beget(pair.0, pair.1, wanted)
  }
}

spec fn leads_to(breeding: Breeding, wanted: Cycle, living: [Cycle], forecast: [Year]) -> Bool {
  match breeding {
    :await_birth(laying) => is_soonest(laying, forecast, wanted)
    :cross(pairs) => are_parents(pairs, wanted, living)
    :out_of_reach => cannot_make(living, wanted)
  }
}

// The way to breed a cycle does lead to it, and is to wait whenever its eggs are coming anyway.
spec fn can_be_followed(hint: Hint, honor: Honor, living: [Cycle], forecast: [Year]) -> Bool {
  match hint {
    :breed(breeding) | :breed_more(breeding) => honor.cycle is some(cycle)
      and leads_to(breeding, cycle, living, forecast)
      and (breeding is :await_birth(_) or has_no_eggs(forecast, cycle))
    else => true
  }
}

// It's about the first honor that the keeper isn't yet on course for, passing over any cycle that
// the forest is without and can't breed yet, while there's another that it has or can breed.
pub fn advise(
  standings: [Standing],
  living: [Cycle],
  ever_had: [Cycle],
  forecast: [Year],
) -> Advice? {
  claim (result is none) == standings.all(standing => standing.year is not none)
  claim if result is some(advice) { is_truthful(advice.hint, advice.honor, living, forecast) }
  claim if result is some(advice) { remembers(advice.hint, advice.honor, ever_had) }
  claim if result is some(advice) { can_be_followed(advice.hint, advice.honor, living, forecast) }

  // Nobody is sent after an honor that they have, or are on course for.
  claim if result is some(advice) {
    any standing in standings { standing.honor == advice.honor and standing.year is none }
  }

  open = standings.filter(standing => standing.year is none).map(standing => Advice {
    honor: standing.honor,
    hint: hint_for(standing.honor, living, ever_had, forecast),
  })

  first = try open.first()
  if first.hint != :breed(:out_of_reach) { return first }
  open.first_where(
    advice => advice.honor.cycle is not none and advice.hint != :breed(:out_of_reach)
  ) else first
}

fn hint_for(honor: Honor, living: [Cycle], ever_had: [Cycle], forecast: [Year]) -> Hint {
  claim is_truthful(result, honor, living, forecast) and remembers(result, honor, ever_had)
  claim can_be_followed(result, honor, living, forecast)

  wanted = honor.cycle else return :plain
  next = next_laying(forecast, wanted, ever_had)
  if living.has(wanted) and next is some(laying) and laying.years_away <= wanted { return :shelter }
  breeding: Breeding = if next is some(laying) {
    :await_birth(laying)
  } else {
    parents_to_cross(wanted, living)
  }

  if living.has(wanted) { :breed_more(breeding) } else { :breed(breeding) }
}

// No two different cycles among these have that one as a hybrid.
spec fn cannot_make(cycles: [Cycle], wanted: Cycle) -> Bool {
  every mother in cycles {
    every father in cycles { mother == father or not can_beget(mother, father, wanted) }
  }
}

fn parents_to_cross(wanted: Cycle, living: [Cycle]) -> Breeding {
  claim match result {
    :await_birth(_) => false
    :cross(pairs) => are_parents(pairs, wanted, living)
    :out_of_reach => cannot_make(living, wanted)
  }

  var pairs = List<(Cycle, Cycle)>()
  for at, father in living {
    for before, mother in living[..at] {
      invariant if pairs.is_empty() {
        cannot_make(living[..at], wanted) and every i in 0..before {
          living[i] == father or not can_beget(living[i], father, wanted)
        }
      }

      if hybrids(mother, father).has(wanted) { pairs.push((mother, father)) }
    }
  }

  if pairs.is_empty() { :out_of_reach } else { :cross(pairs) }
}
