// What becomes of the cicadas that the birds have left.
import ./brood { Brood, Cycle, headcount, longest_cycle, population, shortest_cycle }

part proofs/mating

pub const eggs_per_pair = 8

// A clutch smaller than this doesn't fill a twig, and never hatches.
pub const smallest_clutch = 100

// Parents of one cycle breed true. The young of a mixed pair wait for either the sum or the
// difference of their parents' cycles.
pub spec fn can_beget(mother: Int, father: Int, child: Int) -> Bool {
  if mother == father {
    child == mother
  } else {
    child == mother + father or child == mother - father or child == father - mother
  }
}

// Of every two eggs from these parents, both have their cycle if that's the same. Otherwise one has
// the sum and one the difference.
pub spec fn share_of_two(mother: Int, father: Int, child: Int) -> Int {
  if not can_beget(mother, father, child) { 0 } else if mother == father { 2 } else { 1 }
}

// Of all the ways to draw a mother, a father and one of two eggs, those that give this cycle.
pub spec fn ways_to_beget(adults: [Brood], child: Int) -> Int {
  claim result >= 0

  adults.sum(mother => ways_with(mother, adults, child))
}

pub spec fn ways_with(mother: Brood, fathers: [Brood], child: Int) -> Int {
  claim result >= 0

  fathers.sum(
    father => mother.count * father.count * share_of_two(mother.cycle, father.cycle, child)
  )
}

// Eight to a pair, as far as there are twigs for them.
pub spec fn eggs_in_all(adults: [Brood], room: Int) -> Int { min(room, population(adults) / 2 * 8) }

// A cycle's part of those eggs when mates are drawn at random, rounded down.
pub spec fn eggs_due(adults: [Brood], room: Int, child: Int) -> Int {
  crowd = population(adults)
  if crowd < 2 { return 0 }
  eggs_in_all(adults, room) * ways_to_beget(adults, child) / (2 * crowd * crowd)
}

// There's a clutch of just the cycles that are due 100 eggs or more, and it has what it's due.
pub spec fn are_laid_by(clutches: [Brood], adults: [Brood], room: Int) -> Bool {
  (every clutch in clutches { 100 <= clutch.count == eggs_due(adults, room, clutch.cycle) })
    and every cycle in 2..=19 {
      eggs_due(adults, room, cycle) < 100 or any clutch in clutches { clutch.cycle == cycle }
    }
}

// How many of every two eggs from these parents have the child's cycle.
fn halves(mother: Cycle, father: Cycle, child: Cycle) -> Int {
  claim result == share_of_two(mother, father, child)

  if mother == father {
    return if child == mother { 2 } else { 0 }
  }

  if child == mother + father or child == max(mother, father) - min(mother, father) { 1 } else { 0 }
}

// The cycles that two different cycles have between them, leaving out any that can't hatch.
pub fn hybrids(mother: Cycle, father: Cycle) -> List<Cycle> {
  claim every child: Cycle {
    result.has(child) == (mother != father and can_beget(mother, father, child))
  }

  every_cycle().filter(child => halves(mother, father, child) == 1)
}

pub fn every_cycle() -> List<Cycle> {
  claim every cycle: Cycle { result.has(cycle) }

  var cycles = List<Cycle>()
  for cycle in shortest_cycle..=longest_cycle { cycles.push(cycle) }
  cycles
}

pub spec fn has_parents_among(adults: [Brood], child: Int) -> Bool {
  any mother in adults {
    any father in adults {
      mother.count > 0 and father.count > 0 and can_beget(mother.cycle, father.cycle, child)
    }
  }
}

// Mates meet at random, so a pairing is as common as the product of the two broods' numbers. Over
// all children, these add up to at most twice the square of the headcount.
fn pairings_for(adults: [Brood], child: Cycle) -> Int {
  claim result >= 0
  claim result == ways_to_beget(adults, child)
  claim if result > 0 { has_parents_among(adults, child) }
  claim if adults is [only] {
    result == if child == only.cycle { 2 * only.count * only.count } else { 0 }
  }

  var pairings = 0
  for mother in adults {
    for father in adults {
      pairings += Int(mother.count) * father.count * halves(mother.cycle, father.cycle, child)
    }
  }

  pairings
}

// The clutches that these adults lay in a wood that has twigs for `room` eggs, shortest cycle
// first.
pub fn lay_eggs(adults: [Brood], room: Size, year: Int) -> List<Brood> {
  claim every clutch in result { clutch.laid == year and clutch.count >= smallest_clutch }
  claim every clutch in result { has_parents_among(adults, clutch.cycle) }
  claim every later in 0..result.size {
    every earlier in 0..later { result[earlier].cycle < result[later].cycle }
  }

  claim are_laid_by(result, adults, room)

  // The eggs never outnumber the twigs, or eight for each pair.
  claim population(result) <= min(room, population(adults) / 2 * 8)
  claim if population(adults) < 2 or room == 0 { result.is_empty() }

  // A brood that comes up alone lays all that it can, and all of its own cycle.
  claim if adults is [only] and min(room, only.count / 2 * eggs_per_pair) >= smallest_clutch {
    result.size == 1
      and result[0].cycle == only.cycle
      and result[0].count == min(room, only.count / 2 * eggs_per_pair)
  }

  crowd = headcount(adults)
  var clutches = List<Brood>()
  if crowd < 2 { return clutches }
  eggs = min(room, crowd / 2 * eggs_per_pair)
  for cycle in shortest_cycle..=longest_cycle {
    invariant if adults is [only] and eggs >= smallest_clutch {
      clutches.size == (if cycle > only.cycle { 1 } else { 0 })
        and every clutch in clutches { clutch.cycle == only.cycle and clutch.count == eggs }
    }

    invariant every clutch in clutches { clutch.count == eggs_due(adults, room, clutch.cycle) }
    invariant every shorter in 2..cycle {
      eggs_due(adults, room, shorter) < 100 or any clutch in clutches { clutch.cycle == shorter }
    }

    invariant population(clutches) <= due_below(adults, room, cycle)

    count = eggs * pairings_for(adults, cycle) / (2 * crowd * crowd)
    prove count == eggs_due(adults, room, cycle) and count >= 0
    if count >= smallest_clutch { clutches.push(Brood { cycle, laid: year, count }) }
  }

  proof eggs_due_fit(adults, room, 20)
  clutches
}

// Two cycles that survive together have both of their hybrids, if those can hatch, and if half of
// the eggs that they lay with each other would fill a twig.
pub proof fn collisions_give_hybrids(
  adults: [Brood],
  room: Size,
  clutches: [Brood],
  one: Int,
  other: Int,
  hybrid: Cycle,
) {
  require are_laid_by(clutches, adults, room)
  require 0 <= one < adults.size and 0 <= other < adults.size
  require adults[one].cycle > adults[other].cycle
  require hybrid == adults[one].cycle + adults[other].cycle
    or hybrid == adults[one].cycle - adults[other].cycle
  require population(adults) >= 2
  require eggs_in_all(adults, room) * adults[one].count * adults[other].count
    >= 100 * population(adults) * population(adults)
  claim any clutch in clutches { clutch.cycle == hybrid }

  one_father_counts(adults[one], adults, other, hybrid)
  one_father_counts(adults[other], adults, one, hybrid)
  fills_a_twig(
    eggs_in_all(adults, room),
    adults[one].count,
    adults[other].count,
    ways_to_beget(adults, hybrid),
    population(adults),
  )
}
