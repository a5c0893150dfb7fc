// Which cycles the forest has had, and how each has lasted.
import fields
import ./brood { Brood, Cycle, count_of_cycle, cycle_size, longest_cycle }
import ./game { Game, Year }
import ./grove { Summer }

pub data Lineage {
  cycle: Cycle,
  // The first year in which it was seen, as adults or as eggs.
  first_seen: Int,
  last_swarm: Int? = none,
  // One for each grove and year in which it came up.
  swarms: Int = 0,
  // The eggs and nymphs that there are now.
  waiting: Int = 0,
}

pub Lineage is fields.Fields

pub fn Lineage.is_living(self) -> Bool { @waiting > 0 }

spec fn swarms_among(emerged: [Brood], cycle: Int) -> Int {
  emerged.count(brood => brood.cycle == cycle)
}

spec fn swarms_in(summers: [Summer], cycle: Int) -> Int {
  summers.sum(summer => swarms_among(summer.emerged, cycle))
}

spec fn swarms_of(years: [Year], cycle: Int) -> Int {
  years.sum(year => swarms_in(year.summers, cycle))
}

// The table has the swarms of these whole years, of these groves in the next, and of these broods
// in the next grove.
spec fn tallies(by_cycle: [Lineage?], years: [Year], summers: [Summer], broods: [Brood]) -> Bool {
  every cycle in 0..20 {
    swarms = swarms_of(years, cycle) + swarms_in(summers, cycle) + swarms_among(broods, cycle)
    if by_cycle[cycle] is some(lineage) {
      lineage.cycle == cycle and lineage.swarms == swarms
    } else {
      swarms == 0
    }
  }
}

// From the shortest cycle to the longest.
pub fn ledger_of(game: Game) -> List<Lineage> {
  // Every swarm is counted, however small, and so is every egg and nymph.
  claim every lineage in result { lineage.swarms == swarms_of(game.history, lineage.cycle) }
  claim every lineage in result {
    lineage.waiting == game.forest.groves.sum(grove => cycle_size(grove.broods, lineage.cycle))
  }

  claim every cycle: Cycle {
    swarms_of(game.history, cycle) == 0 or any lineage in result { lineage.cycle == cycle }
  }

  var by_cycle = List<Lineage?>.filled(longest_cycle + 1, none)
  for past, year in game.history {
    invariant tallies(by_cycle, game.history[..past], [], [])

    for site, summer in year.summers {
      invariant tallies(by_cycle, game.history[..past], year.summers[..site], [])

      for at, brood in summer.emerged {
        invariant tallies(
          by_cycle,
          game.history[..past],
          year.summers[..site],
          summer.emerged[..at],
        )

        var lineage = by_cycle[brood.cycle]
          else Lineage { cycle: brood.cycle, first_seen: year.number }
        lineage.last_swarm = year.number
        lineage.swarms += 1
        by_cycle[brood.cycle] = lineage
      }

      for clutch in summer.clutches {
        if by_cycle[clutch.cycle] is none {
          by_cycle[clutch.cycle] = Lineage { cycle: clutch.cycle, first_seen: year.number }
        }
      }
    }
  }

  by_cycle.filter_map(found => found.map(lineage => Lineage {
    ..lineage,
    waiting: game.forest.groves.sum(grove => count_of_cycle(grove.broods, lineage.cycle)),
  }))
}
