// Single carries that would breed a cycle. Each is tried on a copy of the forest, so it's exact.
import json { Json }
import ./brood { Cycle, count_of_cycle, cycles_of }
import ./forest { Forest, Site, grove_count }
import ./game { Deed, Year, after_deed }
import ./grove { Summer }
import ./outlook

// A plan's carry is made this year, or in one of this many after it.
pub const years_to_carry = 19

pub const eggs_worth_a_plan = 1500

// One whole twig, taken to another wood in that year.
pub data Carry { year: Int, from: Site, to: Site, cycle: Cycle }

pub Carry is Json

pub fn Carry.deed(self) -> Deed { :carry(@from, @to, @cycle, :all) }

// After the carry, the `parents` meet in its wood in `year`, and lay so many `eggs` of `wanted`.
pub data Plan { wanted: Cycle, carry: Carry, year: Int, parents: List<Cycle>, eggs: Int }

// What would come of a carry. It's none unless that's a plan for the cycle.
pub fn judge(forest: Forest, wanted: Cycle, carry: Carry) -> Plan? {
  if not (forest.year <= carry.year <= forest.year + years_to_carry) { return none }
  var then = copy forest
  while then.year < carry.year { _ = then.pass_year() }
  try_out(then, outlook.forecast(forest), wanted, carry)
}

// `then` is the forest in the carry's year, and the forecast is today's.
fn try_out(then: Forest, forecast: [Year], wanted: Cycle, carry: Carry) -> Plan? {
  // A grove knows nothing of the others, so only the one that takes the twig is played on.
  var grove = copy (try after_deed(then, carry.deed())).groves[carry.to]
  for year in forecast {
    if year.number <= carry.year { continue }
    summer = grove.pass_year()
    if pays_off(summer, year.summers[carry.to], wanted) {
      return Plan {
        wanted,
        carry,
        year: year.number,
        parents: cycles_of(summer.emerged),
        eggs: count_of_cycle(summer.clutches, wanted),
      }
    }
  }

  none
}

fn pays_off(summer: Summer, otherwise: Summer, wanted: Cycle) -> Bool {
  summer.is_collision()
    and count_of_cycle(summer.emerged, wanted) == 0
    and count_of_cycle(summer.clutches, wanted) >= eggs_worth_a_plan
    and count_of_cycle(otherwise.clutches, wanted) < eggs_worth_a_plan
}

const plans_listed = 3

// The first three plans for a cycle, with only the first for each collision.
pub fn best_plans(forest: Forest, wanted: Cycle) -> List<Plan> {
  shortlist(every_plan(forest, wanted))
}

fn every_plan(forest: Forest, wanted: Cycle) -> List<Plan> {
  forecast = outlook.forecast(forest)
  var plans = List<Plan>(), then = copy forest
  for _ in 0..=years_to_carry {
    plans.append(carries_in(then).filter_map(carry => try_out(then, forecast, wanted, carry)))
    _ = then.pass_year()
  }

  plans
}

// Each of this year's twigs, to each grove.
fn carries_in(forest: Forest) -> List<Carry> {
  var carries = List<Carry>()
  for from in 0..grove_count {
    for twig in forest.groves[from].twigs() {
      for to in 0..grove_count {
        carries.push(Carry { year: forest.year, from, to, cycle: twig.cycle })
      }
    }
  }

  carries
}

fn shortlist(take rest: List<Plan>) -> List<Plan> {
  var best = List<Plan>()
  while best.size < plans_listed and rest.min_by(plan => plan.rank()) is some(first) {
    best.push(first)
    rest = rest.filter(plan => plan.year != first.year or plan.carry.to != first.carry.to)
  }

  best
}

// The woods' names run from A to F in the order of their sites.
fn Plan.rank(self) -> (Int, Int, Int, Int, Int, Int) {
  (@year, -@eggs, @carry.year, @carry.cycle, @carry.from, @carry.to)
}
