// The years and groves in which broods meet, and the hybrids that come of it.
import ./brood { Cycle, cycles_of }
import ./forest { Site }
import ./game { Year }
import ./grove { Summer }

// Several broods above ground in one grove. `hybrids` are the other cycles that come of it.
pub data Collision { year: Int, site: Site, cycles: List<Cycle>, hybrids: List<Cycle> }

// It names every cycle that came up, even one that was all eaten, and every other that was laid.
spec fn describes(collision: Collision, summer: Summer) -> Bool {
  every cycle: Cycle {
    came_up = any brood in summer.emerged { brood.cycle == cycle }
    was_laid = any clutch in summer.clutches { clutch.cycle == cycle }
    collision.cycles.has(cycle) == came_up
      and collision.hybrids.has(cycle) == (was_laid and not came_up)
  }
}

pub fn collision_in(summer: Summer, year: Int, site: Site) -> Collision? {
  claim (result is not none) == (summer.emerged.size > 1)
  claim if result is some(found) {
    found.year == year and found.site == site and describes(found, summer)
  }

  if not summer.is_collision() { return none }
  cycles = cycles_of(summer.emerged)
  hybrids = cycles_of(summer.clutches).filter(cycle => not cycles.has(cycle))
  Collision { year, site, cycles, hybrids }
}

pub fn collisions_in(years: [Year]) -> List<Collision> {
  // No collision is left out, and none is made up.
  claim every year in years {
    every site, summer in year.summers {
      summer.emerged.size <= 1
        or any collision in result { collision.year == year.number and collision.site == site }
    }
  }

  claim every collision in result {
    any year in years {
      year.number == collision.year
        and collision.site < year.summers.size
        and year.summers[collision.site].emerged.size > 1
        and describes(collision, year.summers[collision.site])
    }
  }

  var found = List<Collision>()
  for year in years {
    for site, summer in year.summers {
      if collision_in(summer, year.number, site) is some(collision) { found.push(collision) }
    }
  }

  found
}
