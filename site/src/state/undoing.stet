// The steps that Undo and Redo go through. Letting time pass isn't one.
import extra/undo { History }
import ../rules/game { Journal }
import ./keeper

// The journal as it was before each move or turning back.
var steps = History<Journal>.new()

// What the latest Undo or Redo brought back.
var restored: Journal? = none

pub live can_undo = @steps.can_undo()
pub live can_redo = @steps.can_redo()

// Redo is offered only while nothing has been played since, so it can't take away a year or a move.
tested claim if @can_redo { @restored == keeper.game.journal() }

pub fn record(before: Journal) { @steps.record(before) }

// These two are given the game's journal, and return the one to take its place, if there is one.
pub fn step_back(take journal: Journal) -> Journal? {
  if not @steps.undo(edit journal) { return none }
  @restored = journal
  journal
}

pub fn step_forward(take journal: Journal) -> Journal? {
  if not @steps.redo(edit journal) { return none }
  @restored = journal
  journal
}

pub fn forget_all() { @steps.clear() }

pub fn forget_undone() { empty_redo(edit @steps) }

// Every step that can be undone is kept. extra/undo has no call for this.
fn empty_redo(edit journals: History<Journal>) {
  claim not journals.can_redo()
  claim journals.can_undo() == old journals.can_undo()

  if not journals.can_redo() { return }

  // Recording a step forgets what was undone, so the latest one is taken off and recorded again.
  var latest = Journal {}
  if journals.undo(edit latest) { journals.record(latest) } else { journals.clear() }
}
