import ./forest { Forest }
import ./game { Game }
import ./grove { Grove }
import ./helpers { Turn, play_long_game, play_turns }
import ./outlook { forecast }

test "the first collision is between the first grove's 3s and 4s" {
  expect collisions_in(forecast(Game().forest))[0]
    == Collision { year: 7, site: 0, cycles: [3, 4], hybrids: [7] }
}

test "broods that come up in the same year in different groves don't collide" {
  // In year 21 the second grove has its 5s, and the fifth its 4s.
  expect collisions_in(forecast(Game().forest)).all(collision => collision.site == 0)
}

// The plain versions below don't use the forecast. They let one grove's years pass, and watch.
pub fn years_to_watch(grove: Grove) -> Int { min(140, 1000 - grove.year) }

pub fn collision_seen(summer: Summer, year: Int, site: Site) -> Collision? {
  var cycles = List<Cycle>(), hybrids = List<Cycle>()
  if summer.emerged.is_empty() { return none }
  for cycle in 2..=19 {
    if summer.emerged.any(brood => brood.cycle == cycle) {
      cycles.push(cycle)
    } else if summer.clutches.any(clutch => clutch.cycle == cycle) {
      hybrids.push(cycle)
    }
  }

  if cycles.size < 2 { none } else { Collision { year, site, cycles, hybrids } }
}

fn collisions_seen(forest: Forest) -> List<Collision> {
  var seen = List<Collision>()
  for site, now in forest.groves {
    var grove = copy now
    for _ in 0..years_to_watch(now) {
      summer = grove.pass_year()
      if collision_seen(summer, grove.year, site) is some(collision) { seen.push(collision) }
    }
  }

  seen.sorted_by(collision => (collision.year, collision.site))
}

fn expect_true_collisions(game: Game) {
  expect collisions_in(forecast(game.forest)) == collisions_seen(game.forest)
}

test "each year, and after each move, the collisions are those that then come" (turns: List<Turn>) {
  play_turns(turns, expect_true_collisions)
}

test "the collisions are true all through a game of a thousand years" {
  set_time_limit(2m)
  play_long_game(expect_true_collisions)
}
