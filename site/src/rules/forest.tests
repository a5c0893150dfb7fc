fn forest_in(year: Int) -> Forest {
  var forest = Forest()
  while forest.year < year { _ = forest.pass_year() }
  forest
}

// In year 1, 15,000 of the second grove's 5s survive and fill its twigs with 40,000 eggs.
test "a carried twig comes up in its new grove, on its own time" {
  var forest = forest_in(1)
  forest.carry(1, 2, 5, :all)
  expect forest.groves[1].broods.is_empty()
  for _ in 2..=5 { expect forest.pass_year()[2].emerged.is_empty() }
  expect forest.pass_year()[2].emerged == [Brood { cycle: 5, laid: 1, count: 40_000 }]
}

test "half a twig can be carried, and the halves join up again" {
  var forest = forest_in(1)
  forest.carry(1, 2, 5, :half)
  expect forest.groves[1].twigs() == [Brood { cycle: 5, laid: 1, count: 20_000 }]
  forest.carry(1, 2, 5, :all)
  expect forest.groves[2].twigs() == [Brood { cycle: 5, laid: 1, count: 40_000 }]
}

test "a twig can't be halved for ever" {
  var forest = forest_in(1)
  for _ in 0..8 { forest.carry(1, 2, 5, :half) }
  expect forest.groves[1].twigs()[0].count == 157
  expect forest.carry(1, 2, 5, :half) fails Refusal.no_twig
}

test "nymphs can't be dug up, and a twig needs another wood to go to" {
  var forest = forest_in(1)
  expect forest.carry(0, 2, 4, :all) fails Refusal.no_twig
  expect forest.carry(1, 3, 5, :all) fails Refusal.no_wood
  expect forest.carry(1, 1, 5, :all) fails Refusal.same_grove
  _ = forest.pass_year()
  expect forest.carry(1, 2, 5, :all) fails Refusal.no_twig
}

test "a wood costs an acorn, and another acorn comes every forty years" {
  var forest = forest_in(1)
  expect forest.plant(0) fails Refusal.already_wooded
  forest.plant(3)
  forest.plant(5)
  forest.carry(1, 3, 5, :all)
  expect forest.acorns == 0
  expect forest_in(39).acorns == 2 and forest_in(40).acorns == 3
}

test "a forest that nobody keeps falls silent in year 126" {
  expect not forest_in(125).is_silent()
  expect forest_in(126).is_silent()
}
