// The six groves together, and the two things that a keeper can do to them.
import ./brood { Brood, Cycle, cohort_size }
import ./grove { Grove, Share, Summer, eggs_to_carry, only_gains }
import ./wood { Wood }

pub const grove_count = 6
pub const years_per_acorn = 40

// A grove's position in the valley, from west to east.
pub type Site = Int where 0 <= it < grove_count

pub type Forest {
  pub readonly year: Int,
  pub readonly groves: List<Grove>,
  pub readonly acorns: Size,
}
  claim @groves.size == grove_count
  claim every grove in @groves { grove.year == @year }

pub type Refusal = same_grove | no_wood | no_twig | no_acorn | already_wooded

// The forest on the eve of year 1. The 3s and 4s of the first grove meet in year 7, and the third
// grove is left empty as a nursery for their young.
pub fn Forest.new() -> Forest {
  claim result.year == 0 and result.acorns == 2

  Forest {
    year: 0,
    acorns: 2,
    groves: [
      Grove(0, Wood { planted: -90 }, [
        Brood { cycle: 3, laid: -2, count: 6000 },
        Brood { cycle: 4, laid: -1, count: 20_000 },
      ]),
      Grove(0, Wood { planted: -55 }, [Brood { cycle: 5, laid: -4, count: 16_000 }]),
      Grove(0, Wood { planted: -20 }, []),
      Grove(0, none, []),
      Grove(0, Wood { planted: -130 }, [Brood { cycle: 4, laid: -3, count: 9000 }]),
      Grove(0, none, []),
    ],
  }
}

// Each grove has its own summer by the rules, and every fortieth year brings an acorn.
pub spec fn follows_the_rules(before: Forest, summers: [Summer], after: Forest) -> Bool {
  after.year == before.year + 1
    and after.acorns == before.acorns + (if after.year % 40 == 0 { 1 } else { 0 })
    and summers.size == grove_count
    and every site in 0..grove_count {
      grove.follows_the_rules(before.groves[site], summers[site], after.groves[site])
    }
}

// Moves on to the next year, and gives each grove's summer.
pub fn Forest.pass_year(edit self) -> List<Summer> {
  claim follows_the_rules(old self, result, self)

  // Each grove has the year that it would have had with no others beside it.
  claim every site in 0..grove_count {
    grove.a_summer_on((old @groves)[site]) == (@groves[site], result[site])
  }

  var summers = List<Summer>()
  for site in 0..grove_count { summers.push(@groves[site].pass_year()) }
  @year += 1
  if @year % years_per_acorn == 0 { @acorns += 1 }
  summers
}

// A twig goes to another standing wood, and has to have at least 100 eggs.
pub spec fn can_carry(forest: Forest, from: Site, to: Site, cycle: Cycle, share: Share) -> Bool {
  from != to
    and forest.groves[to].wood is not none
    and eggs_to_carry(forest.groves[from], cycle, share) >= 100
}

// Just that many eggs have left one grove for the other, and nothing else has changed.
pub spec fn is_carried(
  before: Forest,
  after: Forest,
  from: Site,
  to: Site,
  cycle: Cycle,
  share: Share,
) -> Bool {
  eggs = eggs_to_carry(before.groves[from], cycle, share)
  after.year == before.year
    and after.acorns == before.acorns
    and only_gains(before.groves[from], after.groves[from], cycle, -eggs)
    and only_gains(before.groves[to], after.groves[to], cycle, eggs)
    and every site in 0..grove_count {
      site == from or site == to or identical(after.groves[site], before.groves[site])
    }
}

// Moves this year's eggs of one cycle to another wood.
pub fn Forest.carry(edit self, from: Site, to: Site, cycle: Cycle, share: Share) {
  claim succeeds == can_carry(old self, from, to, cycle, share)
  claim if fails {
    identical(self, old self)
  } else {
    is_carried(old self, self, from, to, cycle, share)
  }

  if from == to { fail Refusal.same_grove }
  if @groves[to].wood is none { fail Refusal.no_wood }
  twig = @groves[from].cut_twig(cycle, share) else fail Refusal.no_twig
  @groves[to].hang_twig(twig)
}

pub spec fn can_plant(forest: Forest, site: Site) -> Bool {
  forest.acorns > 0 and forest.groves[site].wood is none
}

// One acorn has become a new wood there, and nothing else has changed.
pub spec fn is_planted(before: Forest, after: Forest, site: Site) -> Bool {
  after.year == before.year
    and after.acorns == before.acorns - 1
    and after.groves[site].wood == Wood { planted: before.year }
    and after.groves[site].birds == before.groves[site].birds
    and after.groves[site].broods == before.groves[site].broods
    and every other in 0..grove_count {
      other == site or identical(after.groves[other], before.groves[other])
    }
}

// Spends an acorn on a new wood in a clearing.
pub fn Forest.plant(edit self, site: Site) {
  claim succeeds == can_plant(old self, site)
  claim if fails { identical(self, old self) } else { is_planted(old self, self, site) }

  if @groves[site].wood is not none { fail Refusal.already_wooded }
  if @acorns == 0 { fail Refusal.no_acorn }
  @acorns -= 1
  @groves[site].plant()
}

pub fn Forest.is_silent(self) -> Bool { @groves.all(grove => grove.broods.is_empty()) }

// The year in which the keeper is next given an acorn.
pub fn Forest.next_acorn(self) -> Int {
  claim if @year >= 0 { result % 40 == 0 and @year < result <= @year + 40 }

  (@year / years_per_acorn + 1) * years_per_acorn
}
