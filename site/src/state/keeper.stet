// The game that is being played, and every way to change it.
import ../rules/forest { Forest }
import ../rules/game { Deed, Game, Journal, Year, replay }
import ../rules/honors { Honor }
import ../rules/intent { Change }
import ../rules/ledger { ledger_of }
import ../rules/news { news_of }
import ../rules/outlook
import ./awards
import ./clock
import ./following
import ./hand
import ./pausing
import ./saving
import ./undoing

pub var game = game_of(saving.journal)

// This goes up at every change, which is cheaper for a picture to watch than the game itself.
pub var revision = 0

pub live forecast = outlook.forecast(@game.forest)
pub live ledger = ledger_of(@game)
pub live living = @ledger.filter(lineage => lineage.is_living()).map(lineage => lineage.cycle)
pub live ever_had = @ledger.map(lineage => lineage.cycle)
pub live standings = honors.standings(@game, @forecast)
pub live earned = @standings.filter(standing => standing.is_earned).map(standing => standing.honor)
pub live news = news_of(@game, @forecast, planned: following.plan?.carry)

// Whatever has just happened, the game that is shown is the one that was last given to be saved.
tested claim saving.journal == @game.journal()

// A year that has passed or can be foreseen.
pub fn known_year(number: Int) -> Year? {
  if number <= @game.year() { return @game.history.get(number - 1) }
  @forecast.get(number - @game.year() - 1)
}

// Returns false if the press is dropped for the wait at the news. Every button and key passes the
// years through this, so none can get around that.
pub fn pass_year() -> ignorable Bool {
  if pausing.is_waiting() { return false }
  hand.put_back()
  before = snapshot()
  @game.pass_year()
  finish(:passing_year, before)
  true
}

// Returns false if the rules refuse it.
pub fn perform(deed: Deed) -> ignorable Bool {
  (journal, before) = (@game.journal(), snapshot())
  @game.perform(deed) catch _ { return false }
  undoing.record(journal)
  finish(:move(deed), before)
  true
}

pub fn turn_back_to(year: Int, change: Change = :revisit) {
  undoing.record(@game.journal())
  go_to(@game.journal().turned_back_to(year), change)
}

pub fn start_over() { turn_back_to(1, change: :new_forest) }

pub fn undo() {
  if undoing.step_back(@game.journal()) is some(journal) { go_to(journal, :revisit) }
}

pub fn redo() {
  if undoing.step_forward(@game.journal()) is some(journal) { go_to(journal, :revisit) }
}

// Shows a change that another window has made, and has already seen through `finish`.
pub fn show_saved_game() {
  load(saving.journal)
  @revision += 1
}

fn go_to(journal: Journal, change: Change) {
  before = snapshot()
  load(journal)
  finish(change, before)
}

// What a change is compared with, once it has been made.
data Snapshot { forest: Forest, earned: List<Honor> }

fn snapshot() -> Snapshot { Snapshot { forest: @game.forest, earned: @earned } }

// Every change that's made in this window ends here.
fn finish(change: Change, before: Snapshot) {
  @revision += 1

  // No year passes in a game that has ended, though a key can still ask for one.
  is_new_year = change == :passing_year and @game.year() > before.forest.year
  if is_new_year { undoing.forget_undone() }
  pausing.note_change(is_new_year)

  if not saving.save(@game.journal()) { return saving.catch_up() }
  following.review(before.forest, change)
  awards.announce(before.earned, change)
}

fn load(journal: Journal) {
  clock.pause()
  hand.put_back()
  @game = game_of(journal)
}

fn game_of(journal: Journal) -> Game {
  replay(journal) else panic("a journal that was played can't be played again")
}
