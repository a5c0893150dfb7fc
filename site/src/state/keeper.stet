// The game that is being played, and every way to change it.
import ../rules/game { Deed, Game }
import ../rules/news { news_of }
import ../rules/outlook
import ./hand

pub var game = Game()

pub live forecast = outlook.forecast(@game.forest)
pub live news = news_of(@game, @forecast)

pub fn pass_year() {
  hand.put_back()
  @game.pass_year()
}

// Returns false if the rules refuse it.
pub fn perform(deed: Deed) -> ignorable Bool {
  @game.perform(deed) catch _ { return false }
  true
}
