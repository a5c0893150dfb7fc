import json
import ./brood { Brood, headcount }
import ./helpers { Turn, play_long_game, play_turns }

type Move = wait(years: u8) | act(Deed) | carry_first_twig(from: Site, to: Site, share: Share)

// A deed that is drawn at random is nearly always refused, so some moves pick a twig that exists.
fn Game.make(edit self, move: Move) {
  match move {
    :wait(years) => for _ in 0..years % 8 { @pass_year() }
    :act(deed) => @perform(deed) catch _ { return }
    :carry_first_twig(from, to, share) => {
      twigs = @forest.groves[from].twigs()
      twig = twigs.first() else return
      @perform(:carry(from, to, twig.cycle, share)) catch _ { return }
    }
  }
}

fn played(moves: [Move]) -> Game {
  var game = Game()
  for move in moves { game.make(move) }
  game
}

test "a journal brings back the very same game" (moves: List<Move>) {
  game = played(moves)
  expect replay(json.decode<Journal>(json.encode(game.journal()))) == game
}

fn of_cycle(broods: [Brood], cycle: Int) -> Int {
  headcount(broods.filter(brood => brood.cycle == cycle))
}

test "wherever eggs are carried, just as many come up a cycle later" (moves: List<Move>) {
  game = played(moves)
  for year in game.history {
    for cycle in 2..=19 {
      if year.number <= cycle { continue }
      laid = game.history[year.number - cycle - 1].summers
      expect year.summers.sum(summer => of_cycle(summer.emerged, cycle))
        == laid.sum(summer => of_cycle(summer.clutches, cycle))
    }
  }
}

test "turning back forgets what was done in that year and since" {
  var game = Game()
  game.perform(:plant(3))
  game.pass_year()
  before = copy game
  game.perform(:plant(5))
  game.pass_year()
  expect replay(game.journal().turned_back_to(2)) == before
}

// Watches a game go by, and keeps a copy of it from each time that a brood falls due.
data Watcher { seen: Game? = none, at_swarm: Game? = none, at_earlier_swarm: Game? = none }

fn Watcher.check(edit self, game: Game) {
  if @seen?.year() != game.year() {
    @at_earlier_swarm = copy @at_swarm
    forest = @seen?.forest else Forest()
    if forest.groves.any(grove => grove.broods.any(brood => brood.due() == game.year())) {
      @at_swarm = game
    }
  }

  @seen = game
  expect game.previous_swarm() == @at_earlier_swarm?.year()
  if game.previous_swarm() is some(year) {
    expect replay(game.journal().turned_back_to(year)) == @at_earlier_swarm
  }
}

test "the previous swarm is the game that was last seen as a brood came up" (turns: List<Turn>) {
  var watcher = Watcher {}
  watcher.check(Game())
  play_turns(turns, game => watcher.check(game))
}

test "and so it is all through a game of a thousand years" {
  var watcher = Watcher {}
  play_long_game(game => watcher.check(game))
}

test "a journal that couldn't have been played is refused" {
  plant = Entry { year: 9, deed: :plant(3) }
  expect replay(Journal { year: 9, entries: [plant] }) is not none
  expect replay(Journal { year: 8, entries: [plant] }) is none
  expect replay(Journal { year: 9, entries: [plant, plant] }) is none
  expect replay(Journal { year: 0 }) is none
  expect replay(Journal { year: 999 }) is none
}

// Every later version has to read this as it stands. The long game holds the rules still.
test "an old save is read as the same moves" {
  text = `{"year":9,"entries":[{"year":1,"deed":{"plant":5}},{"year":7,"deed":{"carry":[0,2,7,"half"]}}]}`
  entries = [Entry { year: 1, deed: :plant(5) }, Entry { year: 7, deed: :carry(0, 2, 7, :half) }]
  expect read_journal(text) == Journal { year: 9, entries }
}

test "time stops when the last cicada is gone" {
  var game = Game()
  for _ in 0..200 { game.pass_year() }
  expect game.is_over() and game.year() == 126
}
