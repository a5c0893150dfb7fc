// Why the cycles' parts never add up to more than all the eggs, and why a hybrid gets its part.
part of mating

// How many of every two eggs from these parents have a cycle from 2 up to, but not including,
// `end`.
spec fn share_below(mother: Int, father: Int, end: Int) -> Int {
  claim 0 <= result <= 2

  if mother == father {
    return if mother < end { 2 } else { 0 }
  }

  difference = max(mother, father) - min(mother, father)
  (if mother + father < end { 1 } else { 0 }) + if difference < end { 1 } else { 0 }
}

spec fn ways_with_below(mother: Brood, fathers: [Brood], end: Int) -> Int {
  fathers.sum(father => mother.count * father.count * share_below(mother.cycle, father.cycle, end))
}

spec fn ways_below(mothers: [Brood], fathers: [Brood], end: Int) -> Int {
  mothers.sum(mother => ways_with_below(mother, fathers, end))
}

proof fn ways_with_below_grow(mother: Brood, fathers: [Brood], child: Int) {
  require child >= 2
  claim ways_with_below(mother, fathers, child + 1)
    == ways_with_below(mother, fathers, child) + ways_with(mother, fathers, child)
  claim 0 <= ways_with_below(mother, fathers, child) <= 2 * mother.count * population(fathers)

  if fathers.size > 0 {
    ways_with_below_grow(mother, fathers[..fathers.size - 1], child)
  }
}

proof fn ways_below_grow(mothers: [Brood], fathers: [Brood], child: Int) {
  require child >= 2
  claim ways_below(mothers, fathers, child + 1)
    == ways_below(mothers, fathers, child)
      + mothers.sum(mother => ways_with(mother, fathers, child))

  if mothers.last() is some(last) {
    ways_below_grow(mothers[..mothers.size - 1], fathers, child)
    ways_with_below_grow(last, fathers, child)
  }
}

proof fn ways_below_are_bounded(mothers: [Brood], fathers: [Brood], child: Int) {
  require child >= 2
  claim 0 <= ways_below(mothers, fathers, child) <= 2 * population(mothers) * population(fathers)

  if mothers.last() is some(last) {
    ways_below_are_bounded(mothers[..mothers.size - 1], fathers, child)
    ways_with_below_grow(last, fathers, child)
  }
}

// The eggs that are due to all the cycles below `end`.
spec fn due_below(adults: [Brood], room: Int, end: Int) -> Int {
  if end <= 2 {
    0
  } else {
    due_below(adults, room, end - 1) + eggs_due(adults, room, end - 1)
  }
}

proof fn due_below_is_bounded(adults: [Brood], room: Int, end: Int) {
  require end >= 2 and room >= 0 and population(adults) >= 2
  claim due_below(adults, room, end) * (2 * population(adults) * population(adults))
    <= eggs_in_all(adults, room) * ways_below(adults, adults, end)

  if end > 2 {
    due_below_is_bounded(adults, room, end - 1)
    ways_below_grow(adults, adults, end - 1)
  }
}

proof fn eggs_due_fit(adults: [Brood], room: Int, end: Int) {
  require end >= 2 and room >= 0 and population(adults) >= 2
  claim due_below(adults, room, end) <= eggs_in_all(adults, room)

  due_below_is_bounded(adults, room, end)
  ways_below_are_bounded(adults, adults, end)
}

proof fn one_father_counts(mother: Brood, fathers: [Brood], at: Int, child: Int) {
  require 0 <= at < fathers.size
  claim ways_with(mother, fathers, child)
    >= mother.count * fathers[at].count * share_of_two(mother.cycle, fathers[at].cycle, child)
}

proof fn fills_a_twig(eggs: Int, mothers: Int, fathers: Int, ways: Int, crowd: Int) {
  require eggs >= 0 and crowd > 0 and ways >= 2 * mothers * fathers
  require eggs * mothers * fathers >= 100 * crowd * crowd
  claim eggs * ways / (2 * crowd * crowd) >= 100
}
