test "a brood that is smaller than the birds' appetite is eaten to the last" {
  expect losses([900], 40) == [900]
}

test "the same brood mostly survives in a crowd" { expect losses([900, 8100], 40) == [100, 900] }

test "shares that don't come out even still add up to the appetite" {
  expect losses([1000, 1000, 1000], 40) == [333, 333, 334]
}

test "a quiet year costs nobody anything" {
  expect losses([], 40).is_empty()
  expect losses([0, 0], 40) == [0, 0]
}

test "a flock grows by half after a feast, and thins slowly without one" {
  expect next_flock(60, 1500) == 90
  expect next_flock(100, 0) == 96
  expect next_flock(1500, 0) == 1365
  expect next_flock(41, 0) == 40
}

test "a snack feeds only some of the flock" {
  // Of 230 birds, 30 raise 15 chicks, and 9 of the other 200 leave.
  expect next_flock(230, 750) == 236
}

// The flock that a brood of this cycle meets on its sixth return, if it feeds them every time.
fn flock_after_six_feasts(cycle: Int) -> Flock {
  var birds: Flock = 200
  for year in 0..6 * cycle {
    birds = next_flock(birds, if year % cycle == 0 { appetite(birds) } else { 0 })
  }

  birds
}

test "birds gain on a short cycle, and a long one outwaits them" {
  for cycle in 2..=8 { expect flock_after_six_feasts(cycle) > 200 }
  for cycle in 11..=19 { expect flock_after_six_feasts(cycle) < 200 }
}
