// When and where a forecast has a cycle's next eggs.
import ./brood { Cycle, count_of_cycle }
import ./forest { Forest, Site }
import ./game { Game, Year, a_year_on }
import ./grove { Grove, Summer, follows_the_rules, keeps_time, mates_at_home }
import ./outlook { comes_true, is_forecast, left_alone }

part proofs/layings

// A year and a wood that have new eggs of some cycle, whoever their parents are.
pub data Laying {
  year: Int,
  // This is 1 for next year.
  years_away: Int,
  site: Site,
  // The forest has never had the cycle.
  is_first: Bool,
}

spec fn has_eggs(summer: Summer, cycle: Cycle) -> Bool {
  any clutch in summer.clutches { clutch.cycle == cycle and clutch.count > 0 }
}

// The first of these years that has eggs of the cycle, and the first wood that has them then.
pub spec fn is_soonest(laying: Laying, years: [Year], cycle: Cycle) -> Bool {
  any ahead, year in years {
    year.number == laying.year
      and laying.years_away == ahead + 1
      and laying.site < year.summers.size
      and has_eggs(year.summers[laying.site], cycle)
      and (every site in 0..laying.site { not has_eggs(year.summers[site], cycle) })
      and has_no_eggs(years[..ahead], cycle)
  }
}

pub spec fn has_no_eggs(years: [Year], cycle: Cycle) -> Bool {
  every year in years {
    every summer in year.summers { not has_eggs(summer, cycle) }
  }
}

// Plans and the strip both date eggs by this.
pub fn next_laying(years: [Year], cycle: Cycle, ever_had: [Cycle]) -> Laying? {
  claim if result is some(laying) {
    is_soonest(laying, years, cycle) and laying.is_first == not ever_had.has(cycle)
  } else {
    has_no_eggs(years, cycle)
  }

  for ahead, year in years {
    for site, summer in year.summers {
      if count_of_cycle(summer.clutches, cycle) > 0 {
        is_first = not ever_had.has(cycle)
        return Laying { year: year.number, years_away: ahead + 1, site, is_first }
      }
    }
  }

  none
}

// A keeper who goes by that date misses no twig. In any game that goes on from this one with no
// more deeds, the eggs are laid then and there, and none of their cycle sooner.
pub proof fn lays_as_dated(now: Game, foreseen: [Year], cycle: Cycle, laying: Laying, later: Game) {
  require is_forecast(foreseen, now.forest) and is_soonest(laying, foreseen, cycle)
  require later.entries == now.entries and later.forest.year >= laying.year
  claim laying.year > now.forest.year
  claim has_eggs(later.history[laying.year - 1].summers[laying.site], cycle)
  claim has_no_eggs(later.history[now.forest.year..laying.year - 1], cycle)

  comes_true(now, foreseen, later)
}

// Several broods come up, none of them of the cycle, and they lay some of it.
spec fn lays_as_hybrid(summer: Summer, cycle: Cycle) -> Bool {
  summer.emerged.size > 1
    and (every brood in summer.emerged { brood.cycle != cycle })
    and any clutch in summer.clutches { clutch.cycle == cycle }
}

spec fn is_without(forest: Forest, cycle: Cycle) -> Bool {
  every grove in forest.groves {
    every brood in grove.broods { brood.cycle != cycle }
  }
}

// Take a cycle that the forest is without, or that won't lay within its cycle. Its next eggs are
// those of the first collision that has it as a hybrid, so the advice needs no search for that.
pub proof fn comes_of_a_collision(forest: Forest, foreseen: [Year], cycle: Cycle, ahead: Int) {
  require is_forecast(foreseen, forest) and 0 <= ahead < foreseen.size
  require has_no_eggs(foreseen[..ahead], cycle)
  claim every summer in foreseen[ahead].summers {
    if lays_as_hybrid(summer, cycle) { has_eggs(summer, cycle) }
  }

  claim every summer in foreseen[ahead].summers {
    if has_eggs(summer, cycle) and (is_without(forest, cycle) or ahead >= cycle) {
      lays_as_hybrid(summer, cycle)
    }
  }

  gains_no_brood(forest, foreseen, cycle, ahead)
  then = left_alone(forest, ahead) else return
  holds_in_each_grove(then, cycle)
}
