// Keeps the game's journal in the browser, and keeps up with what other windows save there.
import storage
import widgets/toasts
import ../rules/game { Journal, read_journal }
import ./following
import ./keeper
import ./pausing
import ./undoing

live slot =
  storage.slot("forest", Journal {}, from_text: read_journal, on.outside_change: catch_up())

// It can always be replayed, since one that can't is treated as unreadable.
pub live journal = @slot.value

// Returns false if another window has saved something that this one hadn't heard of. That save is
// then kept, and becomes the journal.
pub fn save(latest: Journal) -> Bool {
  known = copy @journal
  @slot.change(saved => {
    is_up_to_date = saved == known
    if is_up_to_date { saved = copy latest }
    is_up_to_date
  })
}

// Catches up with any save that this window hasn't heard of.
pub fn read_again() { @slot.read_again() }

// Puts the game that another window has saved in place of this window's.
pub fn catch_up() {
  pausing.note_change(has_let_year_pass(keeper.game.journal(), @journal))

  // Undo would now erase what was done in the other window.
  undoing.forget_all()
  keeper.show_saved_game()
  following.read_again()
}

// Whether the other window last let a year pass, and didn't make a move, undo one or turn back.
fn has_let_year_pass(shown: Journal, latest: Journal) -> Bool {
  latest.year >= shown.year
    and (shown.entries + latest.entries).all(entry => entry.year < latest.year)
}

task report_unreadable_save {
  run while @slot.is_unreadable

  toasts.show("The saved forest couldn't be read, so this is a new one.", kind: :warning)
}
