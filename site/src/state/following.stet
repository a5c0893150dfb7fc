// The plan that's being followed. It's saved apart from the forest, so neither can spoil the other.
import storage
import widgets/toasts
import ../rules/forest { Forest }
import ../rules/intent { Change, Intent }
import ./keeper
import ./pausing
import ./saving

live slot = storage.slot<Intent?>("plan", none, on.outside_change: pausing.stop_for_any_news())

// It's none as soon as the saved one doesn't work, even if another window has yet to say so.
pub live plan = if @slot.value is some(intent) { intent.plan_in(keeper.game.forest) } else { none }

pub fn follow(intent: Intent) {
  // Every change that the keeper makes to the game is saved, so this makes none.
  claim never uses saving.save

  // A window that has fallen behind was offering the plans of an older forest.
  saving.read_again()
  if intent.plan_in(keeper.game.forest) is not none { @slot.set(intent) }
}

pub fn stop() {
  claim never uses saving.save

  @slot.set(none)
}

task drop_broken_plan {
  if @slot.value is not none and @plan is none { stop() }
}

pub fn read_again() { @slot.read_again() }

// Only the window that made a change does this. One that heard of it late might end a newer plan.
pub fn review(before: Forest, change: Change) {
  read_again()
  intent = @slot.value else return
  outcome = intent.outcome(before, change, keeper.game.forest)
  if outcome == :is_off {
    toasts.show("Your plan for the {intent.wanted}s is off.", kind: :warning)
  }

  if outcome != :goes_on { stop() }
}
