// A keeper's thousand years. Nothing in them is left to chance, so a short journal of what the
// keeper did is enough to save a game, or to turn it back to any earlier year.
import json { Json }
import ./brood { Cycle, count_of_cycle }
import ./forest { Forest, Site, can_carry, can_plant, follows_the_rules, is_carried, is_planted }
import ./grove { Share, Summer }

part proofs/game

pub const last_year = 1000

pub type Deed = carry(from: Site, to: Site, cycle: Cycle, share: Share) | plant(site: Site)
pub data Entry { year: Int, deed: Deed }
pub data Journal { year: Int = 1, entries: List<Entry> = [] }

pub Deed is Json
pub Entry is Json
pub Journal is Json

// Each grove's summer in one year.
pub data Year { number: Int, summers: List<Summer> }

pub fn Year.has_emergence(self) -> Bool { @summers.any(summer => not summer.emerged.is_empty()) }

// The new eggs of a cycle in the whole forest, whoever their parents were.
pub fn Year.eggs_of(self, cycle: Cycle) -> Int {
  @summers.sum(summer => count_of_cycle(summer.clutches, cycle))
}

pub type Game {
  pub readonly forest: Forest,
  pub readonly history: List<Year>,
  pub readonly entries: List<Entry>,
}
  claim 1 <= @forest.year <= last_year
  claim @history.size == @forest.year
  claim every at, year in @history {
    year.number == at + 1 and year.summers.size == forest.grove_count
  }
  // A game is never anything but what its journal leads to.
  claim played(@entries, @forest.year) == Played { forest: @forest, history: @history }

// These three are the forest's own steps, taken on a copy, since a claim can't edit anything.
pub fn a_year_on(forest: Forest) -> (Forest, Year)? {
  var next = copy forest
  summers = next.pass_year()
  number = next.year
  (next, Year { number, summers })
}

pub fn first_year() -> (Forest, Year)? { a_year_on(Forest()) }

pub fn after_deed(forest: Forest, deed: Deed) -> Forest? {
  claim if result is some(after) { after.year == forest.year }

  var after = copy forest
  match deed {
    :carry(from, to, cycle, share) => after.carry(from, to, cycle, share) catch _ { return none }
    :plant(site) => after.plant(site) catch _ { return none }
  }

  after
}

pub spec fn has_ended(forest: Forest) -> Bool {
  forest.year == 1000 or every grove in forest.groves { grove.broods.size == 0 }
}

pub spec data Played { forest: Forest, history: [Year] }

// Where these entries lead by that year. It's none if they're out of order, if a deed is refused,
// or if the game ends sooner.
pub spec fn played(entries: [Entry], year: Int) -> Played? {
  decreases entries.size + max(year, 0)
  claim if result is some(now) {
    now.history.size == year and every entry in entries { entry.year <= year }
  }

  if year < 1 { return none }
  if entries.last() is some(last) and last.year >= year {
    if last.year > year { return none }
    before = try played(entries[..entries.size - 1], year)
    return Played { forest: try after_deed(before.forest, last.deed), history: before.history }
  }

  if year == 1 {
    if entries.size > 0 { return none }
    (forest, first) = try first_year()
    return Played { forest, history: [first] }
  }

  before = try played(entries, year - 1)
  if has_ended(before.forest) { return none }
  (forest, latest) = try a_year_on(before.forest)
  Played { forest, history: before.history + [latest] }
}

pub fn Game.new() -> Game {
  claim result.year() == 1 and result.entries.is_empty()
  claim follows_the_rules(Forest(), result.history[0].summers, result.forest)

  var forest = Forest()
  summers = forest.pass_year()
  Game { forest, history: [Year { number: 1, summers }], entries: [] }
}

pub fn Game.year(self) -> Int { @forest.year }

pub fn Game.this_year(self) -> read Year { @history[@history.size - 1] }

pub spec fn is_quiet(year: Year) -> Bool {
  every summer in year.summers { summer.emerged.size == 0 }
}

// The latest year before this one in which any brood came up.
pub fn Game.previous_swarm(self) -> Int? {
  claim if result is some(swarm) {
    1 <= swarm < @forest.year and not is_quiet(@history[swarm - 1])
  }

  // No swarm is skipped, and it's none only if there has been none.
  claim every year in @history {
    if (result else 0) < year.number < @forest.year { is_quiet(year) }
  }

  @history[..@year() - 1].last_where(year => year.has_emergence())?.number
}

pub fn Game.is_over(self) -> Bool {
  claim result == has_ended(@forest)

  @year() == last_year or @forest.is_silent()
}

// Does nothing once the game is over.
pub fn Game.pass_year(edit self) {
  claim @year() == old @year() + if old @is_over() { 0 } else { 1 }
  claim if old @is_over() { identical(self, old self) }
  claim @entries == old @entries

  // The history keeps its past, and gains the very summers that the groves have had.
  claim if not old @is_over() {
    @history == old @history + [@this_year()]
      and follows_the_rules(old @forest, @this_year().summers, @forest)
  }

  if @is_over() { return }
  summers = @forest.pass_year()
  @history.push(Year { number: @forest.year, summers })
}

pub spec fn is_allowed(deed: Deed, forest: Forest) -> Bool {
  match deed {
    :carry(from, to, cycle, share) => can_carry(forest, from, to, cycle, share)
    :plant(site) => can_plant(forest, site)
  }
}

pub spec fn is_done(deed: Deed, before: Forest, after: Forest) -> Bool {
  match deed {
    :carry(from, to, cycle, share) => is_carried(before, after, from, to, cycle, share)
    :plant(site) => is_planted(before, after, site)
  }
}

// Fails with the forest's Refusal.
pub fn Game.perform(edit self, deed: Deed) {
  claim @year() == old @year() and @history == old @history
  claim succeeds == is_allowed(deed, old @forest)
  claim if fails { identical(self, old self) } else { is_done(deed, old @forest, @forest) }
  claim if succeeds { @entries == old @entries + [Entry { year: @year(), deed }] }

  match deed {
    :carry(from, to, cycle, share) => @forest.carry(from, to, cycle, share)
    :plant(site) => @forest.plant(site)
  }

  @entries.push(Entry { year: @forest.year, deed })
}

pub fn Game.journal(self) -> Journal { Journal { year: @year(), entries: @entries } }

// The journal as it stood at the start of that year, before the keeper did anything in it.
pub fn Journal.turned_back_to(self, year: Int) -> Journal {
  Journal { year, entries: @entries.filter(entry => entry.year < year) }
}

// The moves that turning back to that year would drop.
pub fn Journal.moves_since(self, year: Int) -> List<Entry> {
  claim result.size == @entries.count(entry => entry.year >= year)

  @entries.filter(entry => entry.year >= year)
}

// Plays a journal from the beginning. It's none if the journal tells of something that couldn't
// have happened.
pub fn replay(journal: Journal) -> Game? {
  claim (result is none) == (played(journal.entries, journal.year) is none)
  claim if result is some(game) {
    game.entries == journal.entries and game.forest.year == journal.year
  }

  var game = Game()
  for at, entry in journal.entries {
    invariant game.entries == journal.entries[..at]
    invariant game.forest.year == if at == 0 { 1 } else { journal.entries[at - 1].year }

    proof passes_each_deed(journal.entries, journal.year, at)
    if not game.reach(entry.year) { return none }
    game.perform(entry.deed) catch _ { return none }
  }

  if game.reach(journal.year) { game } else { none }
}

// Reads a save. It's none unless that's a journal which can be played.
pub fn read_journal(text: Str) -> Journal? {
  claim if result is some(journal) {
    json.means(text, journal) and played(journal.entries, journal.year) is not none
  }

  // No game that was really played is ever set aside.
  claim every journal: Journal {
    if json.spells(text, journal) and played(journal.entries, journal.year) is not none {
      result == journal
    }
  }

  found = try json.try_decode<Journal>(text)
  if replay(found) is none { none } else { found }
}

// Saves, Undo and Redo keep only the journal, and get the very same game back from it.
pub proof fn journal_brings_back(game: Game) {
  claim if replay(game.journal()) returns again { again == game }
}

// A game can be turned back to any of its years, and then has the history that it had, with the
// deeds of the years before.
pub proof fn turns_back(game: Game, year: Int) {
  require 1 <= year <= game.forest.year
  claim if replay(game.journal().turned_back_to(year)) returns found {
    found is some(earlier)
      and earlier.forest.year == year
      and earlier.history == game.history[..year]
      and earlier.entries == game.entries.filter(entry => entry.year < year)
  }

  passes_each_year(game.entries, game.forest.year, year)
}

// Take a game just as a swarm has come up, and play on in any way through quiet years, and into one
// more. The previous swarm is then that one, and turning back to it gives that very game.
pub proof fn returns_to_swarm(then: Game, now: Game, moves: [Entry]) {
  require not is_quiet(then.this_year())
  require every entry in then.entries { entry.year < then.year() }
  require now.entries == then.entries + moves and now.year() > then.year()
  require every entry in moves { entry.year >= then.year() }
  require every year in now.history {
    not (then.year() < year.number < now.year()) or is_quiet(year)
  }

  claim if now.previous_swarm() returns swarm { swarm == then.year() }
  claim if replay(now.journal().turned_back_to(then.year())) returns found { found == then }

  passes_each_year(now.entries, now.forest.year, then.forest.year)
}

fn Game.reach(edit self, year: Int) -> Bool {
  claim @entries == old @entries
  claim result == (@forest.year == year)
  claim if not result and old @forest.year <= year { played(@entries, year) is none }

  while @year() < year and not @is_over() { @pass_year() }

  proof stays_ended(@entries, @forest.year, year)
  @year() == year
}
