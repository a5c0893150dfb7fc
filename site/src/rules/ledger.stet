// Which cycles the forest has had, and how each has lasted.
import fields
import ./brood { Cycle, count_of_cycle, longest_cycle }
import ./game { Game }

pub data Lineage {
  cycle: Cycle,
  // The first year in which it was seen, as adults or as eggs.
  first_seen: Int,
  last_swarm: Int? = none,
  // One for each grove and year in which it came up.
  swarms: Int = 0,
  // The eggs and nymphs that there are now.
  waiting: Int = 0,
}

pub Lineage is fields.Fields

pub fn Lineage.is_living(self) -> Bool { @waiting > 0 }

// From the shortest cycle to the longest.
pub fn ledger_of(game: Game) -> List<Lineage> {
  var by_cycle = List<Lineage?>.filled(longest_cycle + 1, none)
  for year in game.history {
    for summer in year.summers {
      for brood in summer.emerged {
        var lineage = by_cycle[brood.cycle]
          else Lineage { cycle: brood.cycle, first_seen: year.number }
        lineage.last_swarm = year.number
        lineage.swarms += 1
        by_cycle[brood.cycle] = lineage
      }

      for clutch in summer.clutches {
        if by_cycle[clutch.cycle] is none {
          by_cycle[clutch.cycle] = Lineage { cycle: clutch.cycle, first_seen: year.number }
        }
      }
    }
  }

  by_cycle.filter_map(found => found.map(lineage => Lineage {
    ..lineage,
    waiting: game.forest.groves.sum(grove => count_of_cycle(grove.broods, lineage.cycle)),
  }))
}
