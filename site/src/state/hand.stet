// The twig that the keeper has picked up. It stays in its grove until it's hung in another, so
// nothing is lost if the move is never finished.
import ../rules/brood { Cycle }
import ../rules/forest { Site }
import ../rules/grove { Share }
import ./clock
import ./keeper
import ./notebook

pub data Held { from: Site, cycle: Cycle }

pub var held: Held? = none
pub var share = Share.all

// A twig in hand is still hanging in its grove, and the years wait for it.
tested claim if @held is some(twig) {
  not clock.is_running
    and keeper.game.forest.groves[twig.from].twigs().any(eggs => eggs.cycle == twig.cycle)
}

pub fn pick_up(twig: Held) {
  clock.pause()
  @held = twig
  @share = :all
}

pub fn choose_share(chosen: Share) { @share = chosen }

pub fn put_back() { @held = none }

// The twig goes back if that grove can't take it.
pub fn hang_in(to: Site) {
  twig = @held else return
  put_back()
  if keeper.perform(:carry(twig.from, to, twig.cycle, @share)) { notebook.open_grove(to) }
}
