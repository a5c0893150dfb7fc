// The game that is being played.
import ../rules/game { Game }

pub var game = Game()

pub fn pass_year() { @game.pass_year() }
