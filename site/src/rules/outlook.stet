// What will happen if the keeper does nothing more. It's found by playing the years on a copy of
// the forest, so it's exact.
import ./brood { Brood, Cycle, count_of_cycle, cycles_of }
import ./forest { Forest, Site, can_carry }
import ./game { Game, Year, a_year_on, last_year, played }
import ./grove { Share, Summer }

pub const years_foreseen = 140

// The forest after so many years in which the keeper does nothing.
pub spec fn left_alone(forest: Forest, years: Int) -> Forest? {
  decreases max(years, 0)

  if years <= 0 { return forest }
  (try a_year_on(try left_alone(forest, years - 1))).0
}

// The year that comes after those.
pub spec fn year_after(forest: Forest, years: Int) -> Year? {
  (try a_year_on(try left_alone(forest, years))).1
}

// These are the next 140 years of a forest that's left alone, or all that there are up to 1,000.
pub spec fn is_forecast(years: [Year], forest: Forest) -> Bool {
  years.size == max(0, min(140, 1000 - forest.year)) and every ahead, year in years {
    year.number == forest.year + ahead + 1
      and year.summers.size == 6
      and year_after(forest, ahead) == year
  }
}

// The years after this one, as far as can be seen.
pub fn forecast(take forest: Forest) -> List<Year> {
  claim is_forecast(result, old forest)

  var years = List<Year>()
  for number in forest.year + 1..=min(forest.year + years_foreseen, last_year) {
    invariant number == forest.year + 1 and forest.year == old forest.year + years.size
    invariant left_alone(old forest, years.size) == forest

    years.push(Year { number, summers: forest.pass_year() })
  }

  years
}

// The forecast is exact: in any game that goes on from this one with no more deeds, the years that
// come are the ones that were foreseen.
pub proof fn comes_true(now: Game, foreseen: [Year], later: Game) {
  require is_forecast(foreseen, now.forest)
  require later.entries == now.entries and later.forest.year >= now.forest.year
  claim every ahead in 0..min(foreseen.size, later.forest.year - now.forest.year) {
    later.history[now.forest.year + ahead] == foreseen[ahead]
  }

  goes_on_alone(now, later.forest.year)
}

pub proof fn goes_on_alone(now: Game, year: Int) {
  require year >= now.forest.year and played(now.entries, year) is not none
  decreases year - now.forest.year
  claim played(now.entries, year) is some(later)
    and left_alone(now.forest, year - now.forest.year) == later.forest
    and every ahead in 0..year - now.forest.year {
      year_after(now.forest, ahead) == later.history[now.forest.year + ahead]
    }

  if year > now.forest.year { goes_on_alone(now, year - 1) }
}

// A year and a wood that have new eggs of some cycle, whoever their parents are.
pub data Laying { year: Int, site: Site }

spec fn has_eggs(summer: Summer, cycle: Cycle) -> Bool {
  any clutch in summer.clutches { clutch.cycle == cycle and clutch.count > 0 }
}

// The first of these years that has eggs of the cycle, and the first wood that has them then.
spec fn is_first_laying(laying: Laying, years: [Year], cycle: Cycle) -> Bool {
  any ahead, year in years {
    year.number == laying.year
      and laying.site < year.summers.size
      and has_eggs(year.summers[laying.site], cycle)
      and (every site in 0..laying.site { not has_eggs(year.summers[site], cycle) })
      and has_no_eggs(years[..ahead], cycle)
  }
}

spec fn has_no_eggs(years: [Year], cycle: Cycle) -> Bool {
  every year in years {
    every summer in year.summers { not has_eggs(summer, cycle) }
  }
}

pub fn next_laying(years: [Year], cycle: Cycle) -> Laying? {
  claim if result is some(laying) {
    is_first_laying(laying, years, cycle)
  } else {
    has_no_eggs(years, cycle)
  }

  for year in years {
    for site, summer in year.summers {
      if count_of_cycle(summer.clutches, cycle) > 0 { return Laying { year: year.number, site } }
    }
  }

  none
}

// A keeper who goes by that date misses no twig. In any game that goes on from this one with no
// more deeds, the eggs are laid then and there, and none of their cycle sooner.
pub proof fn lays_as_dated(now: Game, foreseen: [Year], cycle: Cycle, laying: Laying, later: Game) {
  require is_forecast(foreseen, now.forest) and is_first_laying(laying, foreseen, cycle)
  require later.entries == now.entries and later.forest.year >= laying.year
  claim laying.year > now.forest.year
  claim has_eggs(later.history[laying.year - 1].summers[laying.site], cycle)
  claim has_no_eggs(later.history[now.forest.year..laying.year - 1], cycle)

  comes_true(now, foreseen, later)
}

// Several broods above ground in one grove. `hybrids` are the other cycles that come of it.
pub data Collision { year: Int, site: Site, cycles: List<Cycle>, hybrids: List<Cycle> }

// It names every cycle that came up, even one that was all eaten, and every other that was laid.
spec fn describes(collision: Collision, summer: Summer) -> Bool {
  every cycle: Cycle {
    came_up = any brood in summer.emerged { brood.cycle == cycle }
    was_laid = any clutch in summer.clutches { clutch.cycle == cycle }
    collision.cycles.has(cycle) == came_up
      and collision.hybrids.has(cycle) == (was_laid and not came_up)
  }
}

fn collision_in(summer: Summer, year: Int, site: Site) -> Collision? {
  claim (result is not none) == (summer.emerged.size > 1)
  claim if result is some(found) {
    found.year == year and found.site == site and describes(found, summer)
  }

  if not summer.is_collision() { return none }
  cycles = cycles_of(summer.emerged)
  hybrids = cycles_of(summer.clutches).filter(cycle => not cycles.has(cycle))
  Collision { year, site, cycles, hybrids }
}

pub fn collisions(years: [Year]) -> List<Collision> {
  // No collision is left out, and none is made up.
  claim every year in years {
    every site, summer in year.summers {
      summer.emerged.size <= 1
        or any collision in result { collision.year == year.number and collision.site == site }
    }
  }

  claim every collision in result {
    any year in years {
      year.number == collision.year
        and collision.site < year.summers.size
        and year.summers[collision.site].emerged.size > 1
        and describes(collision, year.summers[collision.site])
    }
  }

  var found = List<Collision>()
  for year in years {
    for site, summer in year.summers {
      if collision_in(summer, year.number, site) is some(collision) { found.push(collision) }
    }
  }

  found
}

// How a brood's line ends. One that `fades` has survivors, but too few true-bred eggs for a twig.
pub type Fate = lasts | eaten(year: Int) | no_twigs(year: Int) | fades(year: Int)

fn Fate.year(self) -> Int? {
  match self {
    :lasts => none
    :eaten(year) | :no_twigs(year) | :fades(year) => year
  }
}

// Whether the end is near enough to worry a keeper.
pub fn Fate.is_near(self, this_year: Int) -> Bool { @year() is some(end) and end - this_year <= 30 }

fn Fate.is_sooner_than(self, other: Fate) -> Bool {
  end = @year() else return false
  if other.year() is some(other_end) { end < other_end } else { true }
}

// `meeting` is the first collision that the line is in.
pub data Prospect { fate: Fate, meeting: Collision? }

// Follows a brood, and its true-bred young after it, through a forecast.
pub fn prospect(brood: Brood, site: Site, years: [Year]) -> Prospect {
  var meeting: Collision? = none
  for year in years {
    if (year.number - brood.laid) % brood.cycle != 0 { continue }
    summer = year.summers[site]
    if meeting is none { meeting = collision_in(summer, year.number, site) }
    if end_in(summer, year.number, brood.cycle) is some(fate) { return Prospect { fate, meeting } }
  }

  Prospect { fate: :lasts, meeting }
}

fn end_in(summer: Summer, year: Int, cycle: Cycle) -> Fate? {
  if count_of_cycle(summer.clutches, cycle) > 0 { return none }
  if count_of_cycle(summer.survivors, cycle) == 0 { return :eaten(year) }
  if summer.room == 0 { :no_twigs(year) } else { :fades(year) }
}

// What would come of carrying a twig. `harmed` are the cycles in that grove whose lines would end
// sooner for having it beside them.
pub data Trial { prospect: Prospect, harmed: List<Cycle> }

// It's none if the twig can't be carried there.
pub fn try_carrying(forest: Forest, from: Site, to: Site, cycle: Cycle, share: Share) -> Trial? {
  claim (result is not none) == can_carry(forest, from, to, cycle, share)

  var changed = copy forest
  changed.carry(from, to, cycle, share) catch _ { return none }
  (before, after) = (forecast(forest), forecast(changed))
  twigs = changed.groves[to].twigs()
  twig = twigs.first_where(twig => twig.cycle == cycle) else panic("the twig didn't arrive")
  harmed = forest.groves[to].broods.filter(
    brood => prospect(brood, to, after).fate.is_sooner_than(prospect(brood, to, before).fate)
  )
  Trial { prospect: prospect(twig, to, after), harmed: cycles_of(harmed) }
}
