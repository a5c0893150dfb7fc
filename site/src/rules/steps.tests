test "forgetting what was undone keeps each of the other steps, up to all 1,000" {
  (kept, undone) = each((0, 0), (0, 2), (1, 1), (3, 2), (999, 1), (1000, 0))
  var steps = History<Journal>.new(), journal = Journal {}
  for _ in 0..kept + undone { steps.change(edit journal, changed => changed.year += 1) }
  for _ in 0..undone { steps.undo(edit journal) }
  forget_undone(edit steps)
  expect not steps.can_redo()
  for year in reverse 1..=kept { expect steps.undo(edit journal) and journal.year == year }
  expect not steps.can_undo()
}
