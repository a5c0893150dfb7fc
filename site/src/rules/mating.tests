fn adults(cycle: Cycle, count: Size) -> Brood { Brood { cycle, laid: 0, count } }

// Each clutch's cycle and size.
fn laid_by(parents: [Brood], room: Size = 40_000) -> List<(Int, Int)> {
  lay_eggs(parents, room, 12).map(clutch => (Int(clutch.cycle), Int(clutch.count)))
}

test "a brood on its own breeds true, with eight eggs to a pair" {
  expect laid_by([adults(5, 1001)]) == [(5, 4000)]
}

test "no more eggs are laid than the wood has twigs for" {
  expect laid_by([adults(5, 30_000)]) == [(5, 40_000)]
  expect laid_by([adults(5, 30_000)], room: 0).is_empty()
}

test "equal broods give a quarter of their eggs to each parent, the sum and the difference" {
  expect laid_by([adults(3, 500), adults(5, 500)]) == [(2, 1000), (3, 1000), (5, 1000), (8, 1000)]
}

test "a small brood in a large one has mostly hybrid young" {
  expect laid_by([adults(4, 9000), adults(7, 1000)])
    == [(3, 3600), (4, 32_400), (7, 400), (11, 3600)]
}

test "hybrids that would wait one year, or more than nineteen, never hatch" {
  expect laid_by([adults(12, 500), adults(13, 500)]) == [(12, 1000), (13, 1000)]
  expect hybrids(12, 13).is_empty()
  expect hybrids(3, 4) == [7]
  expect hybrids(13, 6) == [7, 19]
}

test "a difference that equals a parent's cycle joins that parent's clutch" {
  expect laid_by([adults(3, 500), adults(6, 500)]) == [(3, 2000), (6, 1000), (9, 1000)]
}

test "a few stragglers leave nothing" {
  expect laid_by([adults(5, 25)]).is_empty()
  expect laid_by([adults(5, 26)]) == [(5, 104)]
}

test "the eggs never outnumber the twigs, or four for each adult" (
  swarms: List<(Cycle, u16)>,
  room: u16,
) {
  parents = swarms.map(((cycle, count)) => adults(cycle, Int(count)))
  expect headcount(lay_eggs(parents, Int(room), 1)) <= min(Int(room), 4 * headcount(parents))
}

test "the largest crowd that a keeper could gather is counted without overflow" {
  // Every grove's eggs of every cycle have been carried to one wood, to come up in the same year.
  crowd = every_cycle().map(cycle => adults(cycle, 6 * 40_000))
  expect lay_eggs(crowd, 40_000, 1).size == 18
}
