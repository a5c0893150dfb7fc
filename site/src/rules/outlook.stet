// What will happen if the keeper does nothing more. It's found by playing the years on a copy of
// the forest, so it's exact.
import ./brood { Brood, Cycle, count_of_cycle, cycles_of }
import ./forest { Forest, Site }
import ./game { Year, last_year }
import ./grove { Share, Summer }

pub const years_foreseen = 140

// The years after this one, as far as can be seen.
pub fn forecast(take forest: Forest) -> List<Year> {
  var years = List<Year>()
  for number in forest.year + 1..=min(forest.year + years_foreseen, last_year) {
    years.push(Year { number, summers: forest.pass_year() })
  }

  years
}

// Several broods above ground in one grove. `hybrids` are the other cycles that come of it.
pub data Collision { year: Int, site: Site, cycles: List<Cycle>, hybrids: List<Cycle> }

fn collision_in(summer: Summer, year: Int, site: Site) -> Collision? {
  if not summer.is_collision() { return none }
  cycles = cycles_of(summer.emerged)
  hybrids = cycles_of(summer.clutches).filter(cycle => not cycles.has(cycle))
  Collision { year, site, cycles, hybrids }
}

pub fn collisions(years: [Year]) -> List<Collision> {
  var found = List<Collision>()
  for year in years {
    for site, summer in year.summers {
      if collision_in(summer, year.number, site) is some(collision) { found.push(collision) }
    }
  }

  found
}

// How a brood's line ends. One that `fades` has survivors, but too few true-bred eggs for a twig.
pub type Fate = lasts | eaten(year: Int) | no_twigs(year: Int) | fades(year: Int)

fn Fate.year(self) -> Int? {
  match self {
    :lasts => none
    :eaten(year) | :no_twigs(year) | :fades(year) => year
  }
}

// Whether the end is near enough to worry a keeper.
pub fn Fate.is_near(self, this_year: Int) -> Bool { @year() is some(end) and end - this_year <= 30 }

fn Fate.is_sooner_than(self, other: Fate) -> Bool {
  end = @year() else return false
  if other.year() is some(other_end) { end < other_end } else { true }
}

// `meeting` is the first collision that the line is in.
pub data Prospect { fate: Fate, meeting: Collision? }

// Follows a brood, and its true-bred young after it, through a forecast.
pub fn prospect(brood: Brood, site: Site, years: [Year]) -> Prospect {
  var meeting: Collision? = none
  for year in years {
    if (year.number - brood.laid) % brood.cycle != 0 { continue }
    summer = year.summers[site]
    if meeting is none { meeting = collision_in(summer, year.number, site) }
    if end_in(summer, year.number, brood.cycle) is some(fate) { return Prospect { fate, meeting } }
  }

  Prospect { fate: :lasts, meeting }
}

fn end_in(summer: Summer, year: Int, cycle: Cycle) -> Fate? {
  if count_of_cycle(summer.clutches, cycle) > 0 { return none }
  if count_of_cycle(summer.survivors, cycle) == 0 { return :eaten(year) }
  if summer.room == 0 { :no_twigs(year) } else { :fades(year) }
}

// What would come of carrying a twig. `harmed` are the cycles in that grove whose lines would end
// sooner for having it beside them.
pub data Trial { prospect: Prospect, harmed: List<Cycle> }

// It's none if the twig can't be carried there.
pub fn try_carrying(forest: Forest, from: Site, to: Site, cycle: Cycle, share: Share) -> Trial? {
  var changed = copy forest
  changed.carry(from, to, cycle, share) catch _ { return none }
  (before, after) = (forecast(forest), forecast(changed))
  twigs = changed.groves[to].twigs()
  twig = twigs.first_where(twig => twig.cycle == cycle) else panic("the twig didn't arrive")
  harmed = forest.groves[to].broods.filter(
    brood => prospect(brood, to, after).fate.is_sooner_than(prospect(brood, to, before).fate)
  )
  Trial { prospect: prospect(twig, to, after), harmed: cycles_of(harmed) }
}
