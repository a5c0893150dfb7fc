// What the keeper might do next.
import ./brood { Cycle }
import ./game { Year }
import ./honors { Honor, Standing }
import ./mating { hybrids }
import ./outlook { Collision }

pub type Hint =
  // The honor's own words say it all.
  | plain
  // The cycle is in the forest, but won't become a chorus where it is.
  | shelter
  | await_birth(Collision)
  | cross(pairs: List<(Cycle, Cycle)>)
  | out_of_reach

pub data Advice { honor: Honor, hint: Hint }

// One of the next years, as many as the cycle, has new eggs of it. A forecast begins with next
// year, and never goes past year 1,000.
spec fn will_lay_again(forecast: [Year], cycle: Cycle) -> Bool {
  any ahead, year in forecast {
    ahead < cycle and any summer in year.summers {
      any clutch in summer.clutches { clutch.cycle == cycle and clutch.count > 0 }
    }
  }
}

// It's about the first honor that the keeper isn't yet on course for, passing over any cycle that
// can't be bred yet while there's another that can.
pub fn advise(standings: [Standing], living: [Cycle], forecast: [Year]) -> Advice? {
  // A keeper is told to wait for a cycle to lay just when it's in the forest, and will.
  claim if result is some(advice) {
    (advice.hint == :shelter)
      == (advice.honor.cycle is some(cycle)
        and living.has(cycle)
        and will_lay_again(forecast, cycle))
  }

  coming = outlook.collisions(forecast)
  open = standings.filter(standing => standing.year is none).map(standing => Advice {
    honor: standing.honor,
    hint: hint_for(standing.honor, living, coming),
  })

  first = try open.first()
  if first.hint != :out_of_reach { return first }
  open.first_where(advice => advice.honor.cycle is not none and advice.hint != :out_of_reach)
    else first
}

fn hint_for(honor: Honor, living: [Cycle], coming: [Collision]) -> Hint {
  wanted = honor.cycle else return :plain
  if living.has(wanted) { return :shelter }
  if coming.first_where(collision => collision.hybrids.has(wanted)) is some(collision) {
    return :await_birth(collision)
  }

  var pairs = List<(Cycle, Cycle)>()
  for at, father in living {
    for mother in living[..at] {
      if hybrids(mother, father).has(wanted) { pairs.push((mother, father)) }
    }
  }

  if pairs.is_empty() { :out_of_reach } else { :cross(pairs) }
}
