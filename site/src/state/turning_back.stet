// Turning back and starting over, with the questions that keep them from dropping a move unasked.
import widgets/dialog
import ./clock
import ./keeper

const while_undo_lasts = "until you leave the page or play in another window"

pub action ask_to_start_over() {
  skip if running

  clock.pause()
  is_sure = await dialog.confirm(
    "Start a new forest?",
    detail: "Undo can bring this one back, {while_undo_lasts}.",
    accept: "Start over",
    is_destructive: true,
  )
  if is_sure { keeper.start_over() }
}

pub action ask_for_previous_swarm() {
  skip if running

  await ask_to_turn_back(:previous_swarm)
}

pub type Destination = year(Int) | previous_swarm

// Which year that is in the game as it now stands. It's none if there's no such year to go back to.
fn year_of(destination: Destination) -> Int? {
  match destination {
    :year(year) => if year <= keeper.game.year() { year } else { none }
    :previous_swarm => keeper.game.previous_swarm()
  }
}

// Asks first if that would drop any moves. Returns whether the calendar was turned back.
pub fn ask_to_turn_back(destination: Destination) -> ignorable Bool {
  year = year_of(destination) else return false

  // Another window may play while the question is open. If that changes the moves, it's asked
  // again, and if the destination is no longer that year, a yes does nothing.
  loop {
    moves = keeper.game.journal().moves_since(year)
    if not moves.is_empty() and not await agrees_to_drop(moves.size, year) { return false }
    if year_of(destination) != year { return false }
    if keeper.game.journal().moves_since(year) == moves {
      keeper.turn_back_to(year)
      return true
    }
  }
}

fn agrees_to_drop(count: Int, year: Int) -> Bool {
  clock.pause()
  them = if count == 1 { "it" } else { "them" }
  await dialog.confirm(
    "Turn back to year {year}?",
    detail: "This drops {count.with_noun("move")}. Undo can bring {them} back, {while_undo_lasts}.",
    accept: "Turn back",
    is_destructive: true,
  )
}
