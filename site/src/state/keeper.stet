// The game that is being played, and every way to change it.
import ../rules/game { Deed, Game, Year }
import ../rules/ledger { ledger_of }
import ../rules/news { news_of }
import ../rules/outlook
import ./hand

pub var game = Game()

// This goes up at every change, which is cheaper for a picture to watch than the game itself.
pub var revision = 0

pub live forecast = outlook.forecast(@game.forest)
pub live ledger = ledger_of(@game)
pub live news = news_of(@game, @forecast)

pub fn pass_year() {
  hand.put_back()
  @game.pass_year()
  @revision += 1
}

// Returns false if the rules refuse it.
pub fn perform(deed: Deed) -> ignorable Bool {
  @game.perform(deed) catch _ { return false }
  @revision += 1
  true
}

// A year that has passed or can be foreseen.
pub fn known_year(number: Int) -> Year? {
  if number <= @game.year() { return @game.history.get(number - 1) }
  @forecast.get(number - @game.year() - 1)
}
