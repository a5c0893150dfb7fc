test "the ledger after seven years, worked by hand" {
  var game = Game()
  for _ in 2..=7 { game.pass_year() }
  expect ledger_of(game) == [
    Lineage { cycle: 3, first_seen: 1, last_swarm: 7, swarms: 3, waiting: 10_000 },
    Lineage { cycle: 4, first_seen: 1, last_swarm: 7, swarms: 4, waiting: 50_000 },
    Lineage { cycle: 5, first_seen: 1, last_swarm: 6, swarms: 2, waiting: 40_000 },
    Lineage { cycle: 7, first_seen: 7, last_swarm: none, swarms: 0, waiting: 10_000 },
  ]
}

test "a cycle that has died out stays in the ledger" {
  var game = Game()
  for _ in 2..=22 { game.pass_year() }
  expect ledger_of(game).map(lineage => lineage.is_living()) == [false, true, true, false]
}
