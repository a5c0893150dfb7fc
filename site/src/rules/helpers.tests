// What the tests of the rules share: games to check a rule against.
import ./brood { Cycle, count_of_cycle }
import ./forest { Forest, Site, grove_count }
import ./game { Game, Journal, replay }
import ./grove { Share }
import ./long_game { long_game_until }

pub fn game_of(journal: Journal) -> Game {
  replay(journal) else panic("the game can't be replayed")
}

// A game with no moves, in that year.
pub fn game_in(year: Int) -> Game { game_of(Journal { year }) }

// It stops sooner if the game ends.
pub fn wait_until(edit game: Game, year: Int) {
  while game.year() < year and not game.is_over() { game.pass_year() }
}

pub fn eggs_in_twigs(forest: Forest, cycle: Cycle) -> Int {
  forest.groves.sum(grove => count_of_cycle(grove.twigs(), cycle))
}

// Lets the years pass, and gives the first year and grove that have a twig of the cycle.
pub fn watch_for_eggs(game: Game, cycle: Cycle) -> (Int, Int)? {
  var forest = copy game.forest
  while forest.year < 1000 {
    _ = forest.pass_year()
    site = forest.groves.find_where(grove => grove.twigs().any(twig => twig.cycle == cycle))
      else continue
    return (forest.year, site)
  }

  none
}

// Some years pass, and then one of the forest's twigs is carried, if it can be.
pub data Turn { years: u8, twig: u8, to: Site, share: Share }

fn Game.carry_some_twig(edit self, turn: Turn) {
  var twigs = List<(Site, Cycle)>()
  for site in 0..grove_count {
    for twig in @forest.groves[site].twigs() { twigs.push((site, twig.cycle)) }
  }

  if twigs.is_empty() { return }
  (from, cycle) = twigs[turn.twig % twigs.size]
  @perform(:carry(from, turn.to, cycle, turn.share)) catch _ { return }
}

// Plays these turns from a new forest, and checks the game each year and after each move.
pub fn play_turns(turns: [Turn], check: fn(Game)) -> ignorable Game {
  var game = Game()
  for turn in turns {
    for _ in 0..turn.years % 8 {
      game.pass_year()
      check(game)
    }

    game.carry_some_twig(turn)
    check(game)
  }

  game
}

// Plays the game of a thousand years, and checks it in the same way.
pub fn play_long_game(check: fn(Game)) {
  var game = Game()
  moves = long_game_until(1000).entries
  while not game.is_over() {
    check(game)
    for move in moves.filter(move => move.year == game.year()) {
      game.perform(move.deed)
      check(game)
    }

    game.pass_year()
  }

  expect game.year() == 1000
}
