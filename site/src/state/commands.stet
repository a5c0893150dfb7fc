// The keyboard's shortcuts, and the commands that open a dialog.
import widgets/dialog
import widgets/shortcuts { Command }
import ./clock
import ./hand
import ./keeper
import ./pausing

const while_undo_lasts = "until you leave the page or play in another window"

pub type Order = play | next_year | next_swarm | previous_swarm | put_back | undo | redo | help

// As a constant, a list this long leaves the claims in app.stet unproved.
pub fn all() -> List<Command<Order>> {
  [
    Command { id: :play, label: "Play or pause", keys: "p" },
    Command { id: :next_year, label: "Next year", keys: "n" },
    Command { id: :next_swarm, label: "Next swarm", keys: "s" },
    Command { id: :previous_swarm, label: "Previous swarm", keys: "b" },
    Command { id: :put_back, label: "Put a twig back", keys: "escape" },
    Command { id: :undo, label: "Undo", keys: "mod+z" },
    Command { id: :redo, label: "Redo", keys: "mod+shift+z" },
    Command { id: :help, label: "How to play", keys: "?" },
  ]
}

pub var shows_help = false
var listener = shortcuts.Listener()

pub fn press(key: KeyEvent) {
  order = @listener.press(key, all()) else return
  if key.repeat and not may_repeat(order) { return }
  match order {
    :play => clock.toggle()
    :next_year => clock.step()
    :next_swarm => clock.hurry_to_next_emergence()
    :previous_swarm => ask_for_previous_swarm()
    :put_back => hand.put_back()
    :undo => keeper.undo()
    :redo => keeper.redo()
    :help => open_help()
  }
}

// A key that's held down goes on pressing, but it takes a new press to go past the news.
fn may_repeat(order: Order) -> Bool {
  match order {
    :play | :previous_swarm => false
    :next_year | :next_swarm => not pausing.has_news_to_stop_for
    :put_back | :undo | :redo | :help => true
  }
}

pub fn open_help() {
  clock.pause()
  @shows_help = true
}

pub fn close_help() { @shows_help = false }

pub action ask_to_start_over() {
  skip if running

  clock.pause()
  is_sure = await dialog.confirm(
    "Start a new forest?",
    detail: "Undo can bring this one back, {while_undo_lasts}.",
    accept: "Start over",
    is_destructive: true,
  )
  if is_sure { keeper.start_over() }
}

pub action ask_for_previous_swarm() {
  skip if running

  year = keeper.game.previous_swarm() else return
  await ask_to_turn_back(year, destination: :previous_swarm)
}

// What a year has to be, at the moment that the calendar is turned back to it.
pub type Destination = any_year | previous_swarm

fn can_turn_back_to(year: Int, destination: Destination) -> Bool {
  match destination {
    :any_year => year <= keeper.game.year()
    :previous_swarm => keeper.game.previous_swarm() == year
  }
}

// Asks first if that would drop any moves. Returns whether the calendar was turned back.
pub fn ask_to_turn_back(year: Int, destination: Destination = :any_year) -> ignorable Bool {
  // Another tab may play while the question is open. If that changes the moves, it's asked again.
  while can_turn_back_to(year, destination) {
    moves = keeper.game.journal().moves_since(year)
    if not moves.is_empty() and not await agrees_to_drop(moves.size, year) { return false }
    if can_turn_back_to(year, destination) and keeper.game.journal().moves_since(year) == moves {
      keeper.turn_back_to(year)
      return true
    }
  }

  false
}

fn agrees_to_drop(count: Int, year: Int) -> Bool {
  clock.pause()
  them = if count == 1 { "it" } else { "them" }
  await dialog.confirm(
    "Turn back to year {year}?",
    detail: "This drops {count.with_noun("move")}. Undo can bring {them} back, {while_undo_lasts}.",
    accept: "Turn back",
    is_destructive: true,
  )
}
