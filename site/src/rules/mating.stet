// What becomes of the cicadas that the birds have left.
import ./brood { Brood, Cycle, headcount, longest_cycle, shortest_cycle }

pub const eggs_per_pair = 8

// A clutch smaller than this doesn't fill a twig, and never hatches.
pub const smallest_clutch = 100

// Parents of one cycle breed true. The young of a mixed pair wait for either the sum or the
// difference of their parents' cycles.
pub spec fn can_beget(mother: Int, father: Int, child: Int) -> Bool {
  if mother == father {
    child == mother
  } else {
    child == mother + father or child == mother - father or child == father - mother
  }
}

// How many of every two eggs from these parents have the child's cycle.
fn halves(mother: Cycle, father: Cycle, child: Cycle) -> Int {
  if mother == father {
    return if child == mother { 2 } else { 0 }
  }

  if child == mother + father or child == max(mother, father) - min(mother, father) { 1 } else { 0 }
}

// The cycles that two different cycles have between them, leaving out any that can't hatch.
pub fn hybrids(mother: Cycle, father: Cycle) -> List<Cycle> {
  every_cycle().filter(child => halves(mother, father, child) == 1)
}

pub fn every_cycle() -> List<Cycle> {
  claim every cycle: Cycle { result.has(cycle) }

  var cycles = List<Cycle>()
  for cycle in shortest_cycle..=longest_cycle { cycles.push(cycle) }
  cycles
}

pub spec fn has_parents_among(adults: [Brood], child: Int) -> Bool {
  any mother in adults {
    any father in adults {
      mother.count > 0 and father.count > 0 and can_beget(mother.cycle, father.cycle, child)
    }
  }
}

// Mates meet at random, so a pairing is as common as the product of the two broods' numbers. Over
// all children, these add up to at most twice the square of the headcount.
fn pairings_for(adults: [Brood], child: Cycle) -> Int {
  claim result >= 0
  claim if result > 0 { has_parents_among(adults, child) }
  claim if adults is [only] {
    result == if child == only.cycle { 2 * only.count * only.count } else { 0 }
  }

  var pairings = 0
  for mother in adults {
    for father in adults {
      pairings += Int(mother.count) * father.count * halves(mother.cycle, father.cycle, child)
    }
  }

  pairings
}

// The clutches that these adults lay in a wood that has twigs for `room` eggs, shortest cycle
// first.
pub fn lay_eggs(adults: [Brood], room: Size, year: Int) -> List<Brood> {
  claim every clutch in result { clutch.laid == year and clutch.count >= smallest_clutch }
  claim every clutch in result { has_parents_among(adults, clutch.cycle) }
  claim every later in 0..result.size {
    every earlier in 0..later { result[earlier].cycle < result[later].cycle }
  }

  claim if headcount(adults) < 2 or room == 0 { result.is_empty() }

  // A brood that comes up alone lays all that it can, and all of its own cycle.
  claim if adults is [only] and min(room, only.count / 2 * eggs_per_pair) >= smallest_clutch {
    result.size == 1
      and result[0].cycle == only.cycle
      and result[0].count == min(room, only.count / 2 * eggs_per_pair)
  }

  crowd = headcount(adults)
  var clutches = List<Brood>()
  if crowd < 2 { return clutches }
  eggs = min(room, crowd / 2 * eggs_per_pair)
  for cycle in shortest_cycle..=longest_cycle {
    invariant if adults is [only] and eggs >= smallest_clutch {
      clutches.size == (if cycle > only.cycle { 1 } else { 0 })
        and every clutch in clutches { clutch.cycle == only.cycle and clutch.count == eggs }
    }

    count = eggs * pairings_for(adults, cycle) / (2 * crowd * crowd)
    if count >= smallest_clutch { clutches.push(Brood { cycle, laid: year, count }) }
  }

  clutches
}
