// A brood is the cicadas of one cycle that were laid in one grove in one year.

pub const shortest_cycle = 2
pub const longest_cycle = 19

pub type Cycle = Int where shortest_cycle <= it <= longest_cycle

pub data Brood { cycle: Cycle, laid: Int, count: Size }

// The year in which it comes above ground.
pub fn Brood.due(self) -> Int { @laid + @cycle }

// This is `headcount` for claims, where it can't overflow.
pub spec fn population(broods: [Brood]) -> Int { broods.sum(brood => Int(brood.count)) }

pub fn headcount(broods: [Brood]) -> Int {
  claim result == population(broods)

  broods.sum(brood => Int(brood.count))
}

// How many of these were laid in that year with that cycle.
pub spec fn cohort_size(broods: [Brood], cycle: Int, laid: Int) -> Int {
  broods.sum(brood => if brood.cycle == cycle and brood.laid == laid {
    Int(brood.count)
  } else {
    0
  })
}

// No two of these have the same cycle and year.
pub spec fn are_distinct(broods: [Brood]) -> Bool {
  every i, one in broods {
    every j, other in broods { i == j or one.cycle != other.cycle or one.laid != other.laid }
  }
}

pub spec fn differ_in_cycle(broods: [Brood]) -> Bool {
  every i, one in broods {
    every j, other in broods { i == j or one.cycle != other.cycle }
  }
}

// How many of these have that cycle, whenever they were laid.
pub spec fn cycle_size(broods: [Brood], cycle: Int) -> Int {
  broods.sum(brood => if brood.cycle == cycle { Int(brood.count) } else { 0 })
}

pub fn count_of_cycle(broods: [Brood], cycle: Cycle) -> Int {
  claim result == cycle_size(broods, cycle)

  broods.sum(brood => if brood.cycle == cycle { Int(brood.count) } else { 0 })
}

// The cycles that are among these broods, each once, from the shortest.
pub fn cycles_of(broods: [Brood]) -> List<Cycle> {
  claim every cycle: Cycle {
    result.has(cycle) == any brood in broods { brood.cycle == cycle }
  }

  claim every at in 1..result.size { result[at - 1] < result[at] }

  var cycles = broods.map(brood => brood.cycle).sorted()
  cycles.dedup()
  cycles
}
