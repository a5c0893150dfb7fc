const grown = Wood { planted: -50 }

fn grove_of(take broods: List<Brood>, wood: Wood? = grown) -> Grove { Grove(0, wood, broods) }

// The summers of the next so many years, so that year 1 is at position 0.
fn summers_of(take grove: Grove, years: Int) -> List<Summer> {
  List.filled_by(years, _ => grove.pass_year())
}

test "a brood comes up every cycle, and in no year between" (cycle: Cycle) {
  summers = summers_of(grove_of([Brood { cycle, laid: 0, count: 20_000 }]), 3 * cycle)
  for at, summer in summers {
    expect summer.emerged.map(brood => Int(brood.cycle))
      == if (at + 1) % cycle == 0 { [Int(cycle)].list() } else { List<Int>() }
  }
}

test "a summer, worked by hand" {
  var grove = grove_of([
    Brood { cycle: 3, laid: -2, count: 3000 },
    Brood { cycle: 9, laid: -1, count: 500 },
    Brood { cycle: 4, laid: -3, count: 1000 },
  ])
  summer = grove.pass_year()

  // Forty birds eat 1,000 of the 4,000, and the 1,500 pairs that are left lay 12,000 eggs.
  expect summer.survivors.map(brood => brood.count) == [2250, 750]
  expect grove.broods == [
    Brood { cycle: 9, laid: -1, count: 500 },
    Brood { cycle: 3, laid: 1, count: 6750 },
    Brood { cycle: 4, laid: 1, count: 750 },
    Brood { cycle: 7, laid: 1, count: 2250 },
  ]
  expect summer.is_collision() and summer.eaten() == 1000
  expect summer.birds == 40 and grove.birds == 60
}

test "broods that miss each other by a year never mix" {
  grove =
    grove_of([Brood { cycle: 4, laid: 0, count: 9000 }, Brood { cycle: 6, laid: -1, count: 9000 }])
  for summer in summers_of(grove, 48) {
    expect summer.clutches.all(clutch => clutch.cycle is 4 | 6)
  }
}

test "nymphs outlast the wood above them, but find no twigs when they come up" {
  var grove = grove_of([Brood { cycle: 5, laid: 0, count: 9000 }], Wood { planted: 2 - 220 })
  _ = grove.pass_year()
  expect grove.wood is not none
  _ = grove.pass_year()
  expect grove.wood is none

  last = summers_of(grove, 3)[2]
  expect headcount(last.survivors) == 8000 and last.clutches.is_empty()
}

test "a young wood has twigs for fewer eggs" {
  grove = grove_of([Brood { cycle: 5, laid: 0, count: 9000 }], Wood { planted: 0 })
  expect headcount(summers_of(grove, 5)[4].clutches) == 10_000
}
