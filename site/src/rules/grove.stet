// One grove, from summer to summer. A grove knows nothing of the others, so nothing in it can mate
// with, or be eaten in place of, anything elsewhere.
import json { Json }
import ./birds { Flock, cicadas_per_bird, flock_after, resident_birds }
import ./brood { Brood, Cycle, are_distinct, cohort_size, differ_in_cycle, headcount, population }
import ./mating
import ./wood { Wood, twigs_at }

pub type Grove {
  pub readonly year: Int,
  // This is none in a clearing.
  pub readonly wood: Wood?,
  pub readonly birds: Flock,
  // Those laid this year are still eggs in twigs, and the rest are nymphs underground.
  pub readonly broods: List<Brood>,
}
  // No brood is ever kept waiting past its year.
  claim every brood in @broods { brood.laid <= @year < brood.laid + brood.cycle }
  // There's one brood for each cycle and year, and each is enough to fill a twig.
  claim are_distinct(@broods)
  claim every brood in @broods { brood.count >= mating.smallest_clutch }

// What happened above ground in one grove in one year.
pub data Summer {
  // The flock that was waiting.
  birds: Flock,
  // How many eggs there were twigs for.
  room: Size,
  emerged: List<Brood>,
  // The same broods in the same order, less what the birds ate.
  survivors: List<Brood>,
  clutches: List<Brood>,
}

pub fn Summer.eaten(self) -> Int { headcount(@emerged) - headcount(@survivors) }

pub fn Summer.is_collision(self) -> Bool { @emerged.size > 1 }

pub fn Grove.new(year: Int, wood: Wood?, take broods: List<Brood>) -> Grove {
  require broods.all(brood => brood.laid <= year < brood.due())
  require broods.all(brood => brood.count >= mating.smallest_clutch)
  proved require are_distinct(broods)

  Grove { year, wood, birds: resident_birds, broods }
}

pub fn Grove.room(self) -> Size {
  claim result == if @wood is some(wood) { twigs_at(@year - wood.planted) } else { 0 }

  @wood?.room(@year) else 0
}

// Exactly the broods that were laid a cycle ago come up, and the rest wait on untouched.
pub spec fn keeps_time(before: Grove, summer: Summer, after: Grove) -> Bool {
  after.year == before.year + 1
    and summer.emerged == before.broods.filter(brood => brood.laid + brood.cycle == after.year)
    and after.broods
      == before.broods.filter(brood => brood.laid + brood.cycle != after.year) + summer.clutches
}

// The birds eat their fill, or all that there is, and there are more of them after a feast.
pub spec fn feeds_the_birds(before: Grove, summer: Summer, after: Grove) -> Bool {
  appetite = before.birds * 25
  summer.birds == before.birds
    and population(summer.survivors) == max(0, population(summer.emerged) - appetite)
    and are_thinned_alike(summer.survivors, summer.emerged)
    and (population(summer.emerged) < appetite or after.birds > before.birds)
    and after.birds == flock_after(before.birds, min(population(summer.emerged), appetite))
}

// Every egg is this year's, and has parents that came up here this year and weren't eaten.
pub spec fn mates_at_home(summer: Summer, year: Int) -> Bool {
  are_left_of(summer.survivors, summer.emerged) and every clutch in summer.clutches {
    clutch.laid == year and mating.has_parents_among(summer.survivors, clutch.cycle)
  }
}

// A wood stands until it's 220, and has the twigs for its age. None springs up in a clearing.
pub spec fn ages_the_wood(before: Grove, summer: Summer, after: Grove) -> Bool {
  wood = before.wood else return after.wood is none and summer.room == 0
  age = after.year - wood.planted
  summer.room == twigs_at(age) and if age < 220 { after.wood == wood } else { after.wood is none }
}

// The survivors lay all that they're due, and no more than there are twigs for.
pub spec fn fills_the_twigs(summer: Summer) -> Bool {
  mating.are_laid_by(summer.clutches, summer.survivors, summer.room)
    and population(summer.clutches) <= summer.room
}

// All the rules of a year in one grove.
pub spec fn follows_the_rules(before: Grove, summer: Summer, after: Grove) -> Bool {
  opaque

  keeps_time(before, summer, after)
    and feeds_the_birds(before, summer, after)
    and mates_at_home(summer, after.year)
    and ages_the_wood(before, summer, after)
    and fills_the_twigs(summer)
    and differ_in_cycle(summer.emerged)
}

// Moves on to the next year, and plays out its summer.
pub fn Grove.pass_year(edit self) -> Summer {
  claim @year == old @year + 1
  claim follows_the_rules(old self, result, self)

  // A collision is a meeting of different cycles, and never of two parts of one brood.
  claim result.is_collision() == any one in result.emerged {
    any other in result.emerged { one.cycle != other.cycle }
  }

  year = @year + 1
  emerged = @broods.filter(brood => brood.due() == year)
  waiting = @broods.filter(brood => brood.due() != year)
  prove if emerged.size > 1 { emerged[0].cycle != emerged[1].cycle }
  survivors = run_the_gauntlet(emerged, @birds)
  wood = if @wood is some(wood) and year < wood.falls() { some(wood) } else { none }
  room: Size = wood?.room(year) else 0
  clutches = mating.lay_eggs(survivors, room, year)
  summer = Summer { birds: @birds, room, emerged, survivors, clutches }

  self = Grove {
    year,
    wood,
    birds: birds.next_flock(@birds, summer.eaten()),
    broods: waiting + summer.clutches,
  }

  prove keeps_time(old self, summer, self)
  prove differ_in_cycle(summer.emerged)
  summer
}

// That step, taken on a copy, since a claim can't edit anything.
pub fn a_summer_on(grove: Grove) -> (Grove, Summer)? {
  var next = copy grove
  summer = next.pass_year()
  (next, summer)
}

spec fn are_left_of(survivors: [Brood], emerged: [Brood]) -> Bool {
  survivors.size == emerged.size and every i, left in survivors {
    left.cycle == emerged[i].cycle
      and left.laid == emerged[i].laid
      and left.count <= emerged[i].count
  }
}

// Each brood has lost its share of all that were eaten, to within one insect.
spec fn are_thinned_alike(survivors: [Brood], emerged: [Brood]) -> Bool {
  crowd = population(emerged)
  eaten = crowd - population(survivors)
  survivors.size == emerged.size and every i, brood in emerged {
    crowd == 0 or -crowd < (brood.count - survivors[i].count) * crowd - brood.count * eaten < crowd
  }
}

// What is left of each brood once the birds have eaten.
fn run_the_gauntlet(emerged: [Brood], flock: Flock) -> List<Brood> {
  claim are_left_of(result, emerged)
  claim are_thinned_alike(result, emerged)
  claim population(result) == max(0, population(emerged) - flock * cicadas_per_bird)

  counts = emerged.map(brood => brood.count)
  losses = birds.losses(counts, flock)
  var survivors = List<Brood>()
  for at, brood in emerged {
    invariant survivors.size == at
      and population(survivors) == population(emerged[..at]) - losses[..at].sum()
    invariant every i, left in survivors {
      left == Brood { ..emerged[i], count: left.count }
        and left.count == emerged[i].count - losses[i]
    }

    survivors.push(Brood { ..brood, count: brood.count - losses[at] })
  }

  survivors
}

// This year's eggs, which are all that a keeper can move.
pub fn Grove.twigs(self) -> List<Brood> {
  claim every brood: Brood {
    result.has(brood) == (@broods.has(brood) and brood.laid == @year)
  }

  claim differ_in_cycle(result)

  @broods.filter(brood => brood.laid == @year)
}

pub type Share = all | half
pub Share is Json

// How many eggs a keeper would be holding, for this share of this year's eggs of a cycle.
pub spec fn eggs_to_carry(grove: Grove, cycle: Cycle, share: Share) -> Int {
  eggs = cohort_size(grove.broods, cycle, grove.year)
  if share == :all { eggs } else { eggs / 2 }
}

// The grove has gained so many of this year's eggs of one cycle, and nothing else has changed.
pub spec fn only_gains(before: Grove, after: Grove, cycle: Cycle, eggs: Int) -> Bool {
  after.year == before.year
    and after.wood == before.wood
    and after.birds == before.birds
    and cohort_size(after.broods, cycle, before.year)
      == cohort_size(before.broods, cycle, before.year) + eggs
    and after.broods.filter(brood => brood.cycle != cycle or brood.laid != before.year)
      == before.broods.filter(brood => brood.cycle != cycle or brood.laid != before.year)
}

// Takes away this year's eggs of one cycle, or half of them. It's none if there aren't any, or if
// half of them wouldn't fill a twig.
pub fn Grove.cut_twig(edit self, cycle: Cycle, share: Share) -> Brood? {
  claim if result is none { identical(self, old self) }
  claim (result is not none) == (eggs_to_carry(old self, cycle, share) >= 100)
  claim if result is some(twig) {
    twig.cycle == cycle
      and twig.laid == @year
      and twig.count == eggs_to_carry(old self, cycle, share)
      and only_gains(old self, self, cycle, -twig.count)
  }

  at = try @broods.find_where(brood => brood.cycle == cycle and brood.laid == @year)
  if share == :all { return @broods.remove(at) }
  half = @broods[at].count / 2
  if half < mating.smallest_clutch { return none }
  @broods[at].count -= half
  Brood { cycle, laid: @year, count: half }
}

// Eggs of the same cycle that are here already become one brood with these.
pub fn Grove.hang_twig(edit self, twig: Brood) {
  require twig.laid == @year and twig.count >= mating.smallest_clutch
  claim only_gains(old self, self, twig.cycle, twig.count)

  if @broods.find_where(brood => brood.cycle == twig.cycle and brood.laid == @year) is some(at) {
    @broods[at].count += twig.count
  } else {
    @broods.push(twig)
  }
}

pub fn Grove.plant(edit self) {
  require @wood is none
  claim identical(self, Grove { ..old self, wood: Wood { planted: @year } })

  @wood = Wood { planted: @year }
}
