// What the keeper might do next.
import ./brood { Cycle }
import ./collisions { Collision, collisions_in }
import ./game { Year }
import ./honors { Honor, Standing }
import ./mating { can_beget, hybrids }

pub type Hint =
  // The honor's own words say it all.
  | plain
  // The cycle is in the forest and will lay again, but won't become a chorus where it is.
  | shelter
  // The cycle is in the forest, but won't lay again.
  | breed_more(Breeding)
  // The forest is without the cycle.
  | breed(Breeding)

// How to come by eggs of a cycle from parents of others.
pub type Breeding =
  // `is_first` means that the forest has never had the cycle.
  | await_birth(collision: Collision, is_first: Bool)
  | cross(pairs: List<(Cycle, Cycle)>)
  | out_of_reach

pub data Advice { honor: Honor, hint: Hint }

// One of the next years, as many as the cycle, has new eggs of it. A forecast begins with next
// year, and never goes past year 1,000.
spec fn will_lay_again(forecast: [Year], cycle: Cycle) -> Bool {
  any ahead, year in forecast {
    ahead < cycle and any summer in year.summers {
      any clutch in summer.clutches { clutch.cycle == cycle and clutch.count > 0 }
    }
  }
}

// A cycle that's in the forest is waited for if it will lay again, and warned of if it won't. No
// other is waited for or warned of.
spec fn is_truthful(hint: Hint, honor: Honor, living: [Cycle], forecast: [Year]) -> Bool {
  cycle = honor.cycle else return hint == :plain
  if not living.has(cycle) { return hint is :breed(_) }
  if will_lay_again(forecast, cycle) { hint == :shelter } else { hint is :breed_more(_) }
}

// A collision's eggs are called the first just when the forest has never had their cycle.
spec fn remembers(hint: Hint, honor: Honor, ever_had: [Cycle]) -> Bool {
  match hint {
    :breed(:await_birth(_, is_first)) | :breed_more(:await_birth(_, is_first)) =>
      honor.cycle is some(cycle) and is_first == not ever_had.has(cycle)
    else => true
  }
}

// The parents that are named are alive and do make it, and none are named only if none do.
spec fn names_parents(breeding: Breeding, wanted: Cycle, living: [Cycle]) -> Bool {
  match breeding {
    :await_birth(collision, _) => collision.hybrids.has(wanted)
    :cross(pairs) => pairs.size > 0 and every pair in pairs {
      living.has(pair.0)
        and living.has(pair.1)
        and pair.0 != pair.1
        and can_beget(pair.0, pair.1, wanted)
    }
    :out_of_reach => cannot_make(living, wanted)
  }
}

spec fn can_be_followed(hint: Hint, honor: Honor, living: [Cycle]) -> Bool {
  match hint {
    :breed(breeding) | :breed_more(breeding) =>
      honor.cycle is some(cycle) and names_parents(breeding, cycle, living)
    else => true
  }
}

// It's about the first honor that the keeper isn't yet on course for, passing over any cycle that
// the forest is without and can't breed yet, while there's another that it has or can breed.
pub fn advise(
  standings: [Standing],
  living: [Cycle],
  ever_had: [Cycle],
  forecast: [Year],
) -> Advice? {
  claim (result is none) == standings.all(standing => standing.year is not none)
  claim if result is some(advice) { is_truthful(advice.hint, advice.honor, living, forecast) }
  claim if result is some(advice) { remembers(advice.hint, advice.honor, ever_had) }
  claim if result is some(advice) { can_be_followed(advice.hint, advice.honor, living) }

  // Nobody is sent after an honor that they have, or are on course for.
  claim if result is some(advice) {
    any standing in standings { standing.honor == advice.honor and standing.year is none }
  }

  coming = collisions_in(forecast)
  open = standings.filter(standing => standing.year is none).map(standing => Advice {
    honor: standing.honor,
    hint: hint_for(standing.honor, living, ever_had, forecast, coming),
  })

  first = try open.first()
  if first.hint != :breed(:out_of_reach) { return first }
  open.first_where(
    advice => advice.honor.cycle is not none and advice.hint != :breed(:out_of_reach)
  ) else first
}

fn hint_for(
  honor: Honor,
  living: [Cycle],
  ever_had: [Cycle],
  forecast: [Year],
  coming: [Collision],
) -> Hint {
  claim is_truthful(result, honor, living, forecast) and remembers(result, honor, ever_had)
  claim can_be_followed(result, honor, living)

  wanted = honor.cycle else return :plain
  if not living.has(wanted) {
    return :breed(how_to_breed(wanted, living, ever_had, coming))
  }

  if forecast.first_items(wanted).any(year => year.eggs_of(wanted) > 0) { return :shelter }
  :breed_more(how_to_breed(wanted, living, ever_had, coming))
}

// No two different cycles among these have that one as a hybrid.
spec fn cannot_make(cycles: [Cycle], wanted: Cycle) -> Bool {
  every mother in cycles {
    every father in cycles { mother == father or not can_beget(mother, father, wanted) }
  }
}

fn how_to_breed(
  wanted: Cycle,
  living: [Cycle],
  ever_had: [Cycle],
  coming: [Collision],
) -> Breeding {
  // A collision is awaited whenever one is coming that lays the cycle, and it's the first of them.
  claim (result is :await_birth(..)) == any collision in coming { collision.hybrids.has(wanted) }
  claim if result is :await_birth(collision, _) {
    coming.first_where(other => other.hybrids.has(wanted)) == collision
  }

  claim names_parents(result, wanted, living)

  if coming.first_where(collision => collision.hybrids.has(wanted)) is some(collision) {
    return :await_birth(collision, not ever_had.has(wanted))
  }

  var pairs = List<(Cycle, Cycle)>()
  for at, father in living {
    for before, mother in living[..at] {
      invariant if pairs.is_empty() {
        cannot_make(living[..at], wanted) and every i in 0..before {
          living[i] == father or not can_beget(living[i], father, wanted)
        }
      }

      if hybrids(mother, father).has(wanted) { pairs.push((mother, father)) }
    }
  }

  if pairs.is_empty() { :out_of_reach } else { :cross(pairs) }
}
