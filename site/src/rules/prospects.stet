// What will become of a brood where it is, and what would become of a twig in another wood.
import ./brood { Brood, Cycle, count_of_cycle, cycles_of }
import ./collisions { Collision, collision_in }
import ./forest { Forest, Site, can_carry }
import ./game { Year }
import ./grove { Share, Summer }
import ./outlook { forecast }

// How a brood's line ends. One that `fades` has survivors, but too few true-bred eggs for a twig.
pub type Fate = lasts | eaten(year: Int) | no_twigs(year: Int) | fades(year: Int)

fn Fate.year(self) -> Int? {
  match self {
    :lasts => none
    :eaten(year) | :no_twigs(year) | :fades(year) => year
  }
}

// Whether the end is near enough to worry a keeper.
pub fn Fate.is_near(self, this_year: Int) -> Bool { @year() is some(end) and end - this_year <= 30 }

fn Fate.is_sooner_than(self, other: Fate) -> Bool {
  end = @year() else return false
  if other.year() is some(other_end) { end < other_end } else { true }
}

// `meeting` is the first collision that the line is in.
pub data Prospect { fate: Fate, meeting: Collision? }

// Follows a brood, and its true-bred young after it, through a forecast.
pub fn prospect(brood: Brood, site: Site, years: [Year]) -> Prospect {
  var meeting: Collision? = none
  for year in years {
    if (year.number - brood.laid) % brood.cycle != 0 { continue }
    summer = year.summers[site]
    if meeting is none { meeting = collision_in(summer, year.number, site) }
    if end_in(summer, year.number, brood.cycle) is some(fate) { return Prospect { fate, meeting } }
  }

  Prospect { fate: :lasts, meeting }
}

fn end_in(summer: Summer, year: Int, cycle: Cycle) -> Fate? {
  if count_of_cycle(summer.clutches, cycle) > 0 { return none }
  if count_of_cycle(summer.survivors, cycle) == 0 { return :eaten(year) }
  if summer.room == 0 { :no_twigs(year) } else { :fades(year) }
}

// What would come of carrying a twig. `harmed` are the cycles in that grove whose lines would end
// sooner for having it beside them.
pub data Trial { prospect: Prospect, harmed: List<Cycle> }

// It's none if the twig can't be carried there.
pub fn try_carrying(forest: Forest, from: Site, to: Site, cycle: Cycle, share: Share) -> Trial? {
  claim (result is not none) == can_carry(forest, from, to, cycle, share)

  var changed = copy forest
  changed.carry(from, to, cycle, share) catch _ { return none }
  (before, after) = (forecast(forest), forecast(changed))
  twigs = changed.groves[to].twigs()
  twig = twigs.first_where(twig => twig.cycle == cycle) else panic("the twig didn't arrive")
  harmed = forest.groves[to].broods.filter(
    brood => prospect(brood, to, after).fate.is_sooner_than(prospect(brood, to, before).fate)
  )
  Trial { prospect: prospect(twig, to, after), harmed: cycles_of(harmed) }
}
