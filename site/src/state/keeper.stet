// The game that is being played, and every way to change it.
import widgets/toasts
import ../rules/forest { Forest }
import ../rules/game { Deed, Game, Journal, Year, replay }
import ../rules/honors { Honor }
import ../rules/intent { Change }
import ../rules/ledger { ledger_of }
import ../rules/news { news_of }
import ../rules/outlook
import ./clock
import ./following
import ./hand
import ./pausing
import ./saving
import ./undoing

pub var game = game_of(saving.journal)

// This goes up at every change, which is cheaper for a picture to watch than the game itself.
pub var revision = 0

pub live forecast = outlook.forecast(@game.forest)
pub live ledger = ledger_of(@game)
pub live living = @ledger.filter(lineage => lineage.is_living()).map(lineage => lineage.cycle)
pub live ever_had = @ledger.map(lineage => lineage.cycle)
pub live standings = honors.standings(@game, @forecast)
pub live earned = @standings.filter(standing => standing.is_earned).map(standing => standing.honor)
pub live news = news_of(@game, @forecast, planned: following.plan?.carry)

// Whatever has just happened, the game that is shown is the one that was last given to be saved.
tested claim saving.journal == @game.journal()

// A year that has passed or can be foreseen.
pub fn known_year(number: Int) -> Year? {
  if number <= @game.year() { return @game.history.get(number - 1) }
  @forecast.get(number - @game.year() - 1)
}

// Returns false if the press is dropped for the wait at the news. Every button and key passes the
// years through this, so none can get around that.
pub fn pass_year() -> ignorable Bool {
  if pausing.is_waiting() { return false }
  hand.put_back()
  (before, earned_before) = (copy @game.forest, copy @earned)
  @game.pass_year()

  // No year passes in a game that has ended.
  is_new_year = @game.year() > before.year
  if is_new_year { undoing.forget_undone() }
  pausing.note_change(is_new_year)
  note_progress(before, :other, earned_before)
  true
}

// Returns false if the rules refuse it.
pub fn perform(deed: Deed) -> ignorable Bool {
  journal = @game.journal()
  (before, earned_before) = (copy @game.forest, copy @earned)
  @game.perform(deed) catch _ { return false }
  undoing.record(journal)
  pausing.note_change(false)
  note_progress(before, :move(deed), earned_before)
  true
}

fn note_progress(before: Forest, change: Change, earned_before: [Honor]) {
  @revision += 1
  if not saving.save(@game.journal()) { return follow_other_tab() }
  following.review(before, change)
  for honor in @earned {
    if not earned_before.has(honor) { toasts.show("Honor earned: {honor.title}", kind: :success) }
  }
}

pub fn turn_back_to(year: Int, change: Change = :other) {
  undoing.record(@game.journal())
  go_to(@game.journal().turned_back_to(year), change)
}

pub fn start_over() { turn_back_to(1, change: :new_forest) }

pub fn undo() {
  if undoing.step_back(@game.journal()) is some(journal) { go_to(journal, :other) }
}

pub fn redo() {
  if undoing.step_forward(@game.journal()) is some(journal) { go_to(journal, :other) }
}

// Undo would now erase what was done in the other tab, so its steps are forgotten.
pub fn follow_other_tab() {
  is_new_year = has_let_year_pass(@game.journal(), saving.journal)
  undoing.forget_all()
  show(saving.journal)
  following.read_again()
  pausing.note_change(is_new_year)
}

// Whether the other tab last let a year pass, and didn't make a move, undo one or turn back.
fn has_let_year_pass(shown: Journal, latest: Journal) -> Bool {
  latest.year >= shown.year
    and (shown.entries + latest.entries).all(entry => entry.year < latest.year)
}

fn go_to(journal: Journal, change: Change) {
  before = copy @game.forest
  show(journal)
  if saving.save(journal) { following.review(before, change) } else { follow_other_tab() }
}

fn show(journal: Journal) {
  clock.pause()
  hand.put_back()
  @game = game_of(journal)
  pausing.note_change(false)
  @revision += 1
}

fn game_of(journal: Journal) -> Game {
  replay(journal) else panic("a journal that was played can't be played again")
}
