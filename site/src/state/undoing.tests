test "forgetting what was undone keeps each of the other steps, up to all 1,000" {
  (kept, undone) = each((0, 0), (0, 2), (1, 1), (3, 2), (999, 1), (1000, 0))
  var journals = History<Journal>.new(), journal = Journal {}
  for _ in 0..kept + undone { journals.change(edit journal, changed => changed.year += 1) }
  for _ in 0..undone { journals.undo(edit journal) }
  empty_redo(edit journals)
  expect not journals.can_redo()
  for year in reverse 1..=kept { expect journals.undo(edit journal) and journal.year == year }
  expect not journals.can_undo()
}
