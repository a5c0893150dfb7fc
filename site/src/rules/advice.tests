import ./game { Game }

fn open_honors(wanted: [Honor]) -> List<Standing> {
  wanted.map(honor => Standing { honor, year: none, is_earned: false })
}

test "a new keeper is told of the 7s that are on their way" {
  expect advise(open_honors(Honor.all), [3, 4, 5], outlook.forecast(Game().forest))?.hint
    == :await_birth(Collision { year: 7, site: 0, cycles: [3, 4], hybrids: [7] })
}

test "a cycle can be bred from a sum or a difference of living ones" {
  expect advise(open_honors([:elevens]), [2, 4, 7, 13], [])?.hint == :cross([(4, 7), (2, 13)])
}

test "a cycle that is already in the forest needs shelter" {
  expect advise(open_honors([:elevens]), [4, 7, 11], [])?.hint == :shelter
}

test "a cycle that can't be bred yet gives way only to one that can" {
  wanted = open_honors([:elevens, :thirteens, :millennium])
  expect advise(wanted, [4, 9], []) == Advice { honor: :thirteens, hint: :cross([(4, 9)]) }
  expect advise(wanted, [4, 5], []) == Advice { honor: :elevens, hint: :out_of_reach }
}

test "there's no advice for a keeper who is on course for everything" {
  expect advise([Standing { honor: :sevens, year: 21, is_earned: false }], [7], []) is none
}
