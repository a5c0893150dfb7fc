// What the game needs of Undo's history that extra/undo has no call for.
import extra/undo { History }
import ./game { Journal }

// Leaves nothing to redo, and keeps every step that can be undone.
pub fn forget_undone(edit steps: History<Journal>) {
  claim not steps.can_redo()
  claim steps.can_undo() == old steps.can_undo()

  if not steps.can_redo() { return }

  // Recording a step forgets what was undone, so the latest one is taken off and recorded again.
  var latest = Journal {}
  if steps.undo(edit latest) { steps.record(latest) } else { steps.clear() }
}
