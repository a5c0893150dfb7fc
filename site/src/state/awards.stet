// The notices of honors that have just been earned.
import widgets/toasts
import ../rules/honors { Honor }
import ../rules/intent { Change }
import ./keeper

// Only play earns an honor. One that comes back with Undo or Redo has had its notice already.
table can_earn(change: Change) -> Bool {
  :passing_year or :move(_) => true
  :revisit or :new_forest   => false
}

pub fn announce(earned_before: [Honor], change: Change) {
  if not can_earn(change) { return }
  for honor in keeper.earned {
    if not earned_before.has(honor) { toasts.show("Honor earned: {honor.title}", kind: :success) }
  }
}
