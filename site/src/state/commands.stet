// The keyboard's shortcuts, and whether the help that lists them is open.
import widgets/shortcuts { Command }
import ./clock
import ./hand
import ./keeper
import ./pausing
import ./turning_back

pub type Order = play | next_year | next_swarm | previous_swarm | put_back | undo | redo | help

// As a constant, a list this long leaves the claims in app.stet unproved.
pub fn all() -> List<Command<Order>> {
  [
    Command { id: :play, label: "Play or pause", keys: "p" },
    Command { id: :next_year, label: "Next year", keys: "n" },
    Command { id: :next_swarm, label: "Next swarm", keys: "s" },
    Command { id: :previous_swarm, label: "Previous swarm", keys: "b" },
    Command { id: :put_back, label: "Put a twig back", keys: "escape" },
    Command { id: :undo, label: "Undo", keys: "mod+z" },
    Command { id: :redo, label: "Redo", keys: "mod+shift+z" },
    Command { id: :help, label: "How to play", keys: "?" },
  ]
}

pub var shows_help = false
var listener = shortcuts.Listener()

pub fn press(key: KeyEvent) {
  order = @listener.press(key, all()) else return
  if key.repeat and not may_repeat(order) { return }
  match order {
    :play => clock.toggle()
    :next_year => clock.step()
    :next_swarm => clock.hurry_to_next_emergence()
    :previous_swarm => turning_back.ask_for_previous_swarm()
    :put_back => hand.put_back()
    :undo => keeper.undo()
    :redo => keeper.redo()
    :help => open_help()
  }
}

// A key that's held down goes on pressing, but it takes a new press to go past the news.
fn may_repeat(order: Order) -> Bool {
  match order {
    :play | :previous_swarm => false
    :next_year | :next_swarm => not pausing.has_news_to_stop_for
    :put_back | :undo | :redo | :help => true
  }
}

pub fn open_help() {
  clock.pause()
  @shows_help = true
}

pub fn close_help() { @shows_help = false }
