// When and where a forecast has a cycle's next eggs.
import ./brood { Cycle, count_of_cycle }
import ./forest { Site }
import ./game { Game, Year }
import ./grove { Summer }
import ./outlook { comes_true, is_forecast }

// A year and a wood that have new eggs of some cycle, whoever their parents are.
pub data Laying { year: Int, site: Site }

spec fn has_eggs(summer: Summer, cycle: Cycle) -> Bool {
  any clutch in summer.clutches { clutch.cycle == cycle and clutch.count > 0 }
}

// The first of these years that has eggs of the cycle, and the first wood that has them then.
spec fn is_first_laying(laying: Laying, years: [Year], cycle: Cycle) -> Bool {
  any ahead, year in years {
    year.number == laying.year
      and laying.site < year.summers.size
      and has_eggs(year.summers[laying.site], cycle)
      and (every site in 0..laying.site { not has_eggs(year.summers[site], cycle) })
      and has_no_eggs(years[..ahead], cycle)
  }
}

spec fn has_no_eggs(years: [Year], cycle: Cycle) -> Bool {
  every year in years {
    every summer in year.summers { not has_eggs(summer, cycle) }
  }
}

pub fn next_laying(years: [Year], cycle: Cycle) -> Laying? {
  claim if result is some(laying) {
    is_first_laying(laying, years, cycle)
  } else {
    has_no_eggs(years, cycle)
  }

  for year in years {
    for site, summer in year.summers {
      if count_of_cycle(summer.clutches, cycle) > 0 { return Laying { year: year.number, site } }
    }
  }

  none
}

// A keeper who goes by that date misses no twig. In any game that goes on from this one with no
// more deeds, the eggs are laid then and there, and none of their cycle sooner.
pub proof fn lays_as_dated(now: Game, foreseen: [Year], cycle: Cycle, laying: Laying, later: Game) {
  require is_forecast(foreseen, now.forest) and is_first_laying(laying, foreseen, cycle)
  require later.entries == now.entries and later.forest.year >= laying.year
  claim laying.year > now.forest.year
  claim has_eggs(later.history[laying.year - 1].summers[laying.site], cycle)
  claim has_no_eggs(later.history[now.forest.year..laying.year - 1], cycle)

  comes_true(now, foreseen, later)
}
