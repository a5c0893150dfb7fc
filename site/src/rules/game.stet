// A keeper's thousand years. Nothing in them is left to chance, so a short journal of what the
// keeper did is enough to save a game, or to turn it back to any earlier year.
import json { Json }
import ./brood { Cycle, count_of_cycle }
import ./forest { Forest, Site, can_carry, can_plant, follows_the_rules, is_carried, is_planted }
import ./grove { Share, Summer }

pub const last_year = 1000

pub type Deed = carry(from: Site, to: Site, cycle: Cycle, share: Share) | plant(site: Site)
pub data Entry { year: Int, deed: Deed }
pub data Journal { year: Int = 1, entries: List<Entry> = [] }

pub Deed is Json
pub Entry is Json
pub Journal is Json

// Each grove's summer in one year.
pub data Year { number: Int, summers: List<Summer> }

pub fn Year.has_emergence(self) -> Bool { @summers.any(summer => not summer.emerged.is_empty()) }

// The new eggs of a cycle in the whole forest, whoever their parents were.
pub fn Year.eggs_of(self, cycle: Cycle) -> Int {
  @summers.sum(summer => count_of_cycle(summer.clutches, cycle))
}

pub type Game {
  pub readonly forest: Forest,
  pub readonly history: List<Year>,
  pub readonly entries: List<Entry>,
}
  claim 1 <= @forest.year <= last_year
  claim @history.size == @forest.year
  claim every at, year in @history {
    year.number == at + 1 and year.summers.size == forest.grove_count
  }

pub fn Game.new() -> Game {
  claim result.year() == 1 and result.entries.is_empty()

  var forest = Forest()
  summers = forest.pass_year()
  Game { forest, history: [Year { number: 1, summers }], entries: [] }
}

pub fn Game.year(self) -> Int { @forest.year }

pub fn Game.this_year(self) -> read Year { @history[@history.size - 1] }

pub fn Game.is_over(self) -> Bool {
  claim result == (@forest.year == 1000 or every grove in @forest.groves { grove.broods.size == 0 })

  @year() == last_year or @forest.is_silent()
}

// Does nothing once the game is over.
pub fn Game.pass_year(edit self) {
  claim @year() == old @year() + if old @is_over() { 0 } else { 1 }
  claim if old @is_over() { identical(self, old self) }
  claim @entries == old @entries

  // The history keeps its past, and gains the very summers that the groves have had.
  claim if not old @is_over() {
    @history == old @history + [@this_year()]
      and follows_the_rules(old @forest, @this_year().summers, @forest)
  }

  if @is_over() { return }
  summers = @forest.pass_year()
  @history.push(Year { number: @forest.year, summers })
}

pub spec fn is_allowed(deed: Deed, forest: Forest) -> Bool {
  match deed {
    :carry(from, to, cycle, share) => can_carry(forest, from, to, cycle, share)
    :plant(site) => can_plant(forest, site)
  }
}

pub spec fn is_done(deed: Deed, before: Forest, after: Forest) -> Bool {
  match deed {
    :carry(from, to, cycle, share) => is_carried(before, after, from, to, cycle, share)
    :plant(site) => is_planted(before, after, site)
  }
}

// Fails with the forest's Refusal.
pub fn Game.perform(edit self, deed: Deed) {
  claim @year() == old @year() and @history == old @history
  claim succeeds == is_allowed(deed, old @forest)
  claim if fails { identical(self, old self) } else { is_done(deed, old @forest, @forest) }
  claim if succeeds { @entries == old @entries + [Entry { year: @year(), deed }] }

  match deed {
    :carry(from, to, cycle, share) => @forest.carry(from, to, cycle, share)
    :plant(site) => @forest.plant(site)
  }

  @entries.push(Entry { year: @year(), deed })
}

pub fn Game.journal(self) -> Journal { Journal { year: @year(), entries: @entries } }

// The journal as it stood at the start of that year, before the keeper did anything in it.
pub fn Journal.turned_back_to(self, year: Int) -> Journal {
  Journal { year, entries: @entries.filter(entry => entry.year < year) }
}

// Plays a journal from the beginning. It's none if the journal tells of something that couldn't
// have happened.
pub fn replay(journal: Journal) -> Game? {
  var game = Game()
  for entry in journal.entries {
    if not game.reach(entry.year) { return none }
    game.perform(entry.deed) catch _ { return none }
  }

  if game.reach(journal.year) { game } else { none }
}

fn Game.reach(edit self, year: Int) -> Bool {
  while @year() < year and not @is_over() { @pass_year() }
  @year() == year
}
