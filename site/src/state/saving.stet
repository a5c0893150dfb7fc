// Keeps the game's journal in the browser.
import storage
import widgets/toasts
import ../rules/game { Journal, read_journal }
import ./keeper

live slot = storage.slot(
  "forest",
  Journal {},
  from_text: read_journal,
  on.outside_change: keeper.follow_other_tab(),
)

// It can always be replayed, since one that can't is treated as unreadable.
pub live journal = @slot.value

// Returns false if another tab has saved something that this one hadn't heard of. That save is then
// kept, and becomes the journal.
pub fn save(latest: Journal) -> Bool {
  known = copy @journal
  @slot.change(saved => {
    is_up_to_date = saved == known
    if is_up_to_date { saved = copy latest }
    is_up_to_date
  })
}

// Catches up with any save that this tab hasn't heard of.
pub fn read_again() { @slot.read_again() }

task report_unreadable_save {
  run while @slot.is_unreadable

  toasts.show("The saved forest couldn't be read, so this is a new one.", kind: :warning)
}
