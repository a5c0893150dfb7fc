// What will happen if the keeper does nothing more. It's found by playing the years on a copy of
// the forest, so it's exact.
import ./brood { Brood, Cycle, count_of_cycle, cycles_of }
import ./forest { Forest, Site }
import ./game { Year, last_year }
import ./grove { Share, Summer }

pub const years_foreseen = 140

// The years after this one, as far as can be seen.
pub fn forecast(take forest: Forest) -> List<Year> {
  var years = List<Year>()
  for number in forest.year + 1..=min(forest.year + years_foreseen, last_year) {
    years.push(Year { number, summers: forest.pass_year() })
  }

  years
}

// Several broods above ground in one grove. `hybrids` are the other cycles that come of it.
pub data Collision { year: Int, site: Site, cycles: List<Cycle>, hybrids: List<Cycle> }

fn collision_in(summer: Summer, year: Int, site: Site) -> Collision? {
  if not summer.is_collision() { return none }
  cycles = cycles_of(summer.emerged)
  hybrids = cycles_of(summer.clutches).filter(cycle => not cycles.has(cycle))
  Collision { year, site, cycles, hybrids }
}

pub fn collisions(years: [Year]) -> List<Collision> {
  var found = List<Collision>()
  for year in years {
    for site, summer in year.summers {
      if collision_in(summer, year.number, site) is some(collision) { found.push(collision) }
    }
  }

  found
}

// How a brood's line ends. One that `fades` has survivors, but too few true-bred eggs for a twig.
pub type Fate = lasts | eaten(year: Int) | no_twigs(year: Int) | fades(year: Int)

// Whether the end is near enough to worry a keeper.
pub fn Fate.is_near(self, this_year: Int) -> Bool {
  match self {
    :lasts => false
    :eaten(year) | :no_twigs(year) | :fades(year) => year - this_year <= 30
  }
}

// `meeting` is the first collision that the line is in.
pub data Prospect { fate: Fate, meeting: Collision? }

// Follows a brood, and its true-bred young after it, through a forecast.
pub fn prospect(brood: Brood, site: Site, years: [Year]) -> Prospect {
  var meeting: Collision? = none
  for year in years {
    if (year.number - brood.laid) % brood.cycle != 0 { continue }
    summer = year.summers[site]
    if meeting is none { meeting = collision_in(summer, year.number, site) }
    if end_in(summer, year.number, brood.cycle) is some(fate) { return Prospect { fate, meeting } }
  }

  Prospect { fate: :lasts, meeting }
}

fn end_in(summer: Summer, year: Int, cycle: Cycle) -> Fate? {
  if count_of_cycle(summer.clutches, cycle) > 0 { return none }
  if count_of_cycle(summer.survivors, cycle) == 0 { return :eaten(year) }
  if summer.room == 0 { :no_twigs(year) } else { :fades(year) }
}

// What would become of a twig in another grove, or none if it can't be carried there.
pub fn prospect_if_carried(
  take forest: Forest,
  from: Site,
  to: Site,
  cycle: Cycle,
  share: Share,
) -> Prospect? {
  forest.carry(from, to, cycle, share) catch _ { return none }
  twigs = forest.groves[to].twigs()
  twig = twigs.first_where(twig => twig.cycle == cycle) else panic("the twig didn't arrive")
  prospect(twig, to, forecast(forest))
}
