// What a grove's birds eat, and how their numbers answer.

// This many birds get by on other food, so a flock never falls below it.
pub const resident_birds = 40

// One bird can eat this many cicadas in a summer.
pub const cicadas_per_bird = 25

pub type Flock = Int where it >= resident_birds

pub fn appetite(birds: Flock) -> Int { birds * cicadas_per_bird }

// Says how many the birds eat of each swarm that is above ground. They can't tell one brood from
// another, so each loses the same share, to the nearest whole insect.
pub fn losses(swarms: [Size], birds: Flock) -> List<Int> {
  spec crowd = swarms.sum()
  spec meal = min(crowd, birds * cicadas_per_bird)
  claim result.size == swarms.size
  claim result.sum() == meal
  claim every i, lost in result { 0 <= lost <= swarms[i] }
  claim every i, lost in result {
    crowd == 0 or -crowd < lost * crowd - swarms[i] * meal < crowd
  }

  // Company never costs a brood more than coming up alone would have.
  claim every i, lost in result { lost <= min(swarms[i], birds * cicadas_per_bird) }

  total = swarms.sum()
  if total == 0 { return List.filled(swarms.size, 0) }
  eaten = min(total, appetite(birds))

  // What is rounded off one swarm's share is carried to the next, so that the shares add up.
  var shares = List<Int>(), carry = 0
  for at, swarm in swarms {
    invariant shares.size == at and 0 <= carry < total
    invariant shares.sum() * total + carry == eaten * swarms[..at].sum()
    invariant every i, lost in shares { 0 <= lost <= swarms[i] }
    invariant every i, lost in shares { -total < lost * total - swarms[i] * eaten < total }

    due = eaten * swarm + carry
    shares.push(due / total)
    carry = due % total
  }

  shares
}

pub spec fn flock_after(birds: Int, eaten: Int) -> Int {
  hungry = birds - eaten / 25
  max(40, birds + eaten / 50 - hungry / 25 - hungry * hungry / 30_000)
}

// Every two birds that ate their fill raise a chick. One in twenty-five of the rest leaves, and
// more than that from a large flock, so that a grove which has been eaten bare can recover.
pub fn next_flock(birds: Flock, eaten: Int) -> Flock {
  require 0 <= eaten <= birds * cicadas_per_bird
  claim result == flock_after(birds, eaten)

  // A feast swells the flock by half, nothing swells it by more, and a fast never does.
  claim if eaten == birds * cicadas_per_bird { result == birds + birds / 2 > birds }
  claim result <= birds + birds / 2
  claim if eaten == 0 { result < birds or result == birds == resident_birds }

  fed = eaten / cicadas_per_bird
  hungry = birds - fed
  chicks = fed / 2
  leavers = hungry / 25 + hungry * hungry / 30_000
  max(resident_birds, birds + chicks - leavers)
}
