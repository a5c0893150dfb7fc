// The game that is being played, and every way to change it.
import widgets/toasts
import ../rules/game { Deed, Game, Year }
import ../rules/honors { Honor }
import ../rules/ledger { ledger_of }
import ../rules/news { news_of }
import ../rules/outlook
import ./hand

pub var game = Game()

// This goes up at every change, which is cheaper for a picture to watch than the game itself.
pub var revision = 0

pub live forecast = outlook.forecast(@game.forest)
pub live ledger = ledger_of(@game)
pub live living = @ledger.filter(lineage => lineage.is_living()).map(lineage => lineage.cycle)
pub live standings = honors.standings(@game, @forecast)
pub live earned = @standings.filter(standing => standing.is_earned).map(standing => standing.honor)
pub live news = news_of(@game, @forecast)

pub fn pass_year() {
  hand.put_back()
  before = copy @earned
  @game.pass_year()
  note_change(before)
}

// Returns false if the rules refuse it.
pub fn perform(deed: Deed) -> ignorable Bool {
  before = copy @earned
  @game.perform(deed) catch _ { return false }
  note_change(before)
  true
}

fn note_change(earned_before: [Honor]) {
  @revision += 1
  for honor in @earned {
    if not earned_before.has(honor) { toasts.show("Honor earned: {honor.title}", kind: :success) }
  }
}

// A year that has passed or can be foreseen.
pub fn known_year(number: Int) -> Year? {
  if number <= @game.year() { return @game.history.get(number - 1) }
  @forecast.get(number - @game.year() - 1)
}
