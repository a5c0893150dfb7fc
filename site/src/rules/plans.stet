// Single carries that would breed a cycle. Each is tried on a copy of the forest, so it's exact.
import json { Json }
import ./brood { Cycle, count_of_cycle, cycle_size, cycles_of }
import ./forest { Forest, Site, grove_count }
import ./game { Deed, Entry, Game, Year, after_deed, played }
import ./grove { Grove, Summer, a_summer_on }
import ./outlook { is_forecast, left_alone, year_after }

part proofs/plans

// A plan's carry is made this year, or in one of this many after it.
pub const years_to_carry = 19

pub const eggs_worth_a_plan = 1500

// One whole twig, taken to another wood in that year.
pub data Carry { year: Int, from: Site, to: Site, cycle: Cycle }

pub Carry is Json

pub fn Carry.deed(self) -> Deed { :carry(@from, @to, @cycle, :all) }

// After the carry, the `parents` meet in its wood in `year`, and lay so many `eggs` of `wanted`.
pub data Plan { wanted: Cycle, carry: Carry, year: Int, parents: List<Cycle>, eggs: Int }

// A grove after so many years in which the keeper does nothing.
spec fn grove_after(grove: Grove, years: Int) -> Grove? {
  decreases max(years, 0)

  if years <= 0 { return grove }
  (try a_summer_on(try grove_after(grove, years - 1))).0
}

// The summer that the carry's wood has in a later year, if no other move is made.
spec fn summer_with(forest: Forest, carry: Carry, year: Int) -> Summer? {
  then = try left_alone(forest, carry.year - forest.year)
  moved = try after_deed(then, :carry(carry.from, carry.to, carry.cycle, :all))
  (try a_summer_on(try grove_after(moved.groves[carry.to], year - carry.year - 1))).1
}

// That wood has a collision then that lays 1,500 of the cycle as a hybrid, and otherwise wouldn't.
spec fn breeds_in(forest: Forest, wanted: Cycle, carry: Carry, year: Int) -> Bool {
  summer = summer_with(forest, carry, year) else return false
  otherwise = year_after(forest, year - forest.year - 1) else return false
  summer.emerged.size > 1
    and cycle_size(summer.emerged, wanted) == 0
    and cycle_size(summer.clutches, wanted) >= 1500
    and cycle_size(otherwise.summers[carry.to].clutches, wanted) < 1500
}

// The plan names just the cycles that come up in this summer, and just the eggs that are laid.
spec fn tells_of(plan: Plan, summer: Summer) -> Bool {
  plan.eggs == cycle_size(summer.clutches, plan.wanted)
    and plan.parents == cycles_of(summer.emerged)
}

// The carry is within 19 years, and the plan's collision is its first within today's forecast.
pub spec fn is_plan(plan: Plan, forest: Forest, wanted: Cycle) -> Bool {
  carry = plan.carry
  plan.wanted == wanted
    and forest.year <= carry.year <= forest.year + 19
    and carry.year < plan.year <= min(forest.year + 140, 1000)
    and breeds_in(forest, wanted, carry, plan.year)
    and (every year in carry.year + 1..plan.year { not breeds_in(forest, wanted, carry, year) })
    and summer_with(forest, carry, plan.year) is some(summer)
    and tells_of(plan, summer)
}

// It's that carry's plan, and is none only if the carry has none.
spec fn is_verdict(found: Plan?, forest: Forest, wanted: Cycle, carry: Carry) -> Bool {
  every plan: Plan {
    (found == plan) == (plan.carry == carry and is_plan(plan, forest, wanted))
  }
}

// In any game that goes on from this one with the plan's carry and no other move, just those eggs
// are laid, in that wood and year.
pub proof fn comes_true(now: Game, plan: Plan, later: Game) {
  require is_plan(plan, now.forest, plan.wanted)
  require later.entries == now.entries + [Entry { year: plan.carry.year, deed: plan.carry.deed() }]
  require later.forest.year >= plan.year
  claim tells_of(plan, later.history[plan.year - 1].summers[plan.carry.to])

  goes_on_with(now, plan.carry, later.forest.year)
}

// What would come of a carry. It's none unless that's a plan for the cycle.
pub fn judge(forest: Forest, wanted: Cycle, carry: Carry) -> Plan? {
  claim is_verdict(result, forest, wanted, carry)

  if not (forest.year <= carry.year <= forest.year + years_to_carry) { return none }
  var then = copy forest
  while then.year < carry.year {
    invariant left_alone(forest, then.year - forest.year) == then

    _ = then.pass_year()
  }

  try_out(forest, then, outlook.forecast(forest), wanted, carry)
}

// `then` is the forest in the carry's year. The forecast is today's, as is `forest`, for the
// claims.
fn try_out(forest: Forest, then: Forest, forecast: [Year], wanted: Cycle, carry: Carry) -> Plan? {
  proved require is_forecast(forecast, forest)
  proved require forest.year <= carry.year <= forest.year + 19
  proved require left_alone(forest, carry.year - forest.year) == then
  claim is_verdict(result, forest, wanted, carry)

  // A grove knows nothing of the others, so only the one that takes the twig is played on.
  moved = try after_deed(then, carry.deed())
  var grove = copy moved.groves[carry.to]
  for ahead, year in forecast {
    invariant grove_after(moved.groves[carry.to], forest.year + ahead - carry.year) == grove
    invariant every past in carry.year + 1..=forest.year + ahead {
      not breeds_in(forest, wanted, carry, past)
    }

    if year.number <= carry.year { continue }
    summer = grove.pass_year()
    if pays_off(summer, year.summers[carry.to], wanted) {
      return Plan {
        wanted,
        carry,
        year: year.number,
        parents: cycles_of(summer.emerged),
        eggs: count_of_cycle(summer.clutches, wanted),
      }
    }
  }

  none
}

fn pays_off(summer: Summer, otherwise: Summer, wanted: Cycle) -> Bool {
  summer.is_collision()
    and count_of_cycle(summer.emerged, wanted) == 0
    and count_of_cycle(summer.clutches, wanted) >= eggs_worth_a_plan
    and count_of_cycle(otherwise.clutches, wanted) < eggs_worth_a_plan
}

const plans_listed = 3

// By earliest collision, most eggs, earliest carry, shortest cycle carried, and then by the woods.
spec fn precedes(one: Plan, other: Plan) -> Bool {
  if one.year != other.year { return one.year < other.year }
  if one.eggs != other.eggs { return one.eggs > other.eggs }
  (a, b) = (one.carry, other.carry)
  if a.year != b.year { return a.year < b.year }
  if a.cycle != b.cycle { return a.cycle < b.cycle }
  if a.from != b.from { a.from < b.from } else { a.to < b.to }
}

spec fn share_a_collision(one: Plan, other: Plan) -> Bool {
  one.year == other.year and one.carry.to == other.carry.to
}

// There are at most three, in order, and each has a collision of its own.
spec fn is_shortlist(plans: [Plan]) -> Bool {
  plans.size <= 3 and every later in 0..plans.size {
    every earlier in 0..later {
      precedes(plans[earlier], plans[later]) and not share_a_collision(plans[earlier], plans[later])
    }
  }
}

// The list has that plan's collision, by a plan that's at least as good.
spec fn stands_for(listed: [Plan], plan: Plan) -> Bool {
  any other in listed { share_a_collision(other, plan) and not precedes(plan, other) }
}

spec fn does_justice(listed: [Plan], plan: Plan) -> Bool {
  stands_for(listed, plan) or (listed.size == 3 and every other in listed { precedes(other, plan) })
}

// The first three plans for a cycle, with only the first for each collision.
pub fn best_plans(forest: Forest, wanted: Cycle) -> List<Plan> {
  claim is_shortlist(result) and every plan in result { is_plan(plan, forest, wanted) }

  // No better plan is left off, and so the list is empty only if there's no plan at all.
  claim every plan: Plan {
    if is_plan(plan, forest, wanted) { does_justice(result, plan) }
  }

  shortlist(every_plan(forest, wanted))
}

fn every_plan(forest: Forest, wanted: Cycle) -> List<Plan> {
  claim every plan: Plan { result.has(plan) == is_plan(plan, forest, wanted) }

  forecast = outlook.forecast(forest)
  var plans = List<Plan>(), then = copy forest
  for ahead in 0..years_to_carry + 1 {
    invariant then.year == forest.year + ahead and left_alone(forest, ahead) == then
    invariant every plan: Plan {
      plans.has(plan) == (is_plan(plan, forest, wanted) and plan.carry.year < then.year)
    }

    carries = carries_in(then)
    for at, carry in carries {
      invariant every plan: Plan {
        plans.has(plan)
          == (is_plan(plan, forest, wanted)
            and (plan.carry.year < then.year or carries[..at].has(plan.carry)))
      }

      if try_out(forest, then, forecast, wanted, carry) is some(plan) { plans.push(plan) }
    }

    _ = then.pass_year()
  }

  plans
}

spec fn has_twig_for(forest: Forest, carry: Carry) -> Bool {
  carry.year == forest.year and any brood in forest.groves[carry.from].broods {
    brood.cycle == carry.cycle and brood.laid == forest.year
  }
}

// Each of this year's twigs, to each grove.
fn carries_in(forest: Forest) -> List<Carry> {
  claim every carry in result { carry.year == forest.year }
  claim every carry: Carry {
    if has_twig_for(forest, carry) { result.has(carry) }
  }

  var carries = List<Carry>()
  for from in 0..grove_count {
    twigs = forest.groves[from].twigs()
    for to in 0..grove_count {
      invariant every carry: Carry {
        if has_twig_for(forest, carry) and (carry.from, carry.to) < (from, to) {
          carries.has(carry)
        }
      }

      carries.append(twigs.map(twig => Carry { year: forest.year, from, to, cycle: twig.cycle }))
    }
  }

  carries
}

fn shortlist(plans: [Plan]) -> List<Plan> {
  claim is_shortlist(result) and every plan in result { plans.has(plan) }
  claim every plan in plans { does_justice(result, plan) }

  var best = List<Plan>(), rest: List<Plan> = plans
  while best.size < plans_listed and rest.min_by(plan => plan.rank()) is some(first) {
    invariant every plan in plans { rest.has(plan) or stands_for(best, plan) }
    invariant every plan in rest {
      plans.has(plan)
        and every other in best { precedes(other, plan) and not share_a_collision(other, plan) }
    }

    best.push(first)
    rest = rest.filter(plan => plan.year != first.year or plan.carry.to != first.carry.to)
  }

  best
}

// The woods' names run from A to F in the order of their sites.
fn Plan.rank(self) -> (Int, Int, Int, Int, Int, Int) {
  (@year, -@eggs, @carry.year, @carry.cycle, @carry.from, @carry.to)
}
