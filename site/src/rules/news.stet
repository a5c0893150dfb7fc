// What a keeper would be sorry to have let a year go by without seeing.
import ./brood { Cycle, count_of_cycle, cycle_size }
import ./forest { Site, grove_count }
import ./game { Game, Year, last_year }
import ./mating { every_cycle }
import ./plans { Carry }

// Fewer eggs than this would hardly outnumber the appetite of the smallest flock.
const worth_saving = 1500

pub data News {
  // Hybrids of a cycle that the forest is otherwise without, still hanging where they were laid.
  newborn: List<Cycle> = [],
  // Other cycles with eggs worth saving, that won't have as many again within their cycle if the
  // keeper does nothing more.
  last_chances: List<Cycle> = [],
  // Woods that fell this year, and haven't been replanted.
  fallen: List<Site> = [],
  // The carry of the plan that's being followed, if this is its year.
  due: Carry? = none,
}

pub fn News.is_empty(self) -> Bool { self == News {} }

spec fn has_enough_eggs(year: Year, cycle: Cycle) -> Bool {
  year.summers.sum(summer => cycle_size(summer.clutches, cycle)) >= 1500
}

spec fn falls_short(forecast: [Year], cycle: Cycle) -> Bool {
  every ahead, year in forecast { ahead >= cycle or not has_enough_eggs(year, cycle) }
}

// It has enough new eggs now, which are due by year 1,000, and won't again within its cycle.
spec fn has_last_chance(game: Game, forecast: [Year], cycle: Cycle) -> Bool {
  has_enough_eggs(game.this_year(), cycle)
    and game.year() + cycle <= 1000
    and falls_short(forecast, cycle)
}

// None of it came up this year, and each grove has just the eggs of it that were laid there.
spec fn is_new_hybrid(game: Game, cycle: Cycle) -> Bool {
  has_enough_eggs(game.this_year(), cycle) and every site, summer in game.this_year().summers {
    cycle_size(summer.emerged, cycle) == 0
      and cycle_size(game.forest.groves[site].broods, cycle) == cycle_size(summer.clutches, cycle)
  }
}

pub fn news_of(game: Game, forecast: [Year], planned: Carry? = none) -> News {
  // No last chance goes by without a word.
  claim every cycle: Cycle {
    if not game.is_over() and has_last_chance(game, forecast, cycle) {
      result.last_chances.has(cycle) or result.newborn.has(cycle)
    }
  }

  // No alarm is false, and no cycle is named twice.
  claim every cycle in result.last_chances { has_last_chance(game, forecast, cycle) }
  claim every cycle in result.last_chances { not result.newborn.has(cycle) }
  claim every cycle: Cycle {
    result.newborn.has(cycle) == (not game.is_over() and is_new_hybrid(game, cycle))
  }

  // A planned carry is announced in its year, and in no other.
  claim every carry: Carry {
    (result.due == carry) == (planned == carry and carry.year == game.year() and not game.is_over())
  }

  if game.is_over() { return News {} }
  var fallen = List<Site>()
  for site in 0..grove_count {
    if has_just_fallen(game, site) { fallen.push(site) }
  }

  laid = every_cycle().filter(cycle => game.this_year().eggs_of(cycle) >= worth_saving)
  newborn = laid.filter(cycle => is_newborn(game, cycle))
  last_chances =
    laid.filter(cycle => not newborn.has(cycle) and runs_out(game.year(), forecast, cycle))
  due = if planned?.year == game.year() { planned } else { none }
  News { newborn, last_chances, fallen, due }
}

fn came_up(year: Year, cycle: Cycle) -> Bool {
  year.summers.any(summer => count_of_cycle(summer.emerged, cycle) > 0)
}

fn is_newborn(game: Game, cycle: Cycle) -> Bool {
  claim if has_enough_eggs(game.this_year(), cycle) { result == is_new_hybrid(game, cycle) }

  if came_up(game.this_year(), cycle) { return false }
  for site, grove in game.forest.groves {
    if count_of_cycle(grove.broods, cycle)
        != count_of_cycle(game.this_year().summers[site].clutches, cycle) {
      return false
    }
  }

  true
}

// Every brood of a cycle comes up within that many years, so there's no need to look further.
fn runs_out(this_year: Int, forecast: [Year], cycle: Cycle) -> Bool {
  claim result == (this_year + cycle <= 1000 and falls_short(forecast, cycle))

  this_year + cycle <= last_year
    and forecast.first_items(cycle).all(year => year.eggs_of(cycle) < worth_saving)
}

fn has_just_fallen(game: Game, site: Site) -> Bool {
  year = game.year()
  year > 1
    and game.forest.groves[site].wood is none
    and game.history[year - 2].summers[site].room > 0
}

// What a silent forest offers to turn back to: the latest year that had eggs worth saving.
pub fn year_to_try_again(game: Game) -> Int? {
  game.history.last_where(
    year => every_cycle().any(cycle => year.eggs_of(cycle) >= worth_saving)
  )?.number
}
