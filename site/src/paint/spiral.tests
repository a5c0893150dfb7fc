test "pointing at any year finds that year" {
  spiral = Spiral(each(1, 500, 1000), each(Reach.near, Reach.whole), each(none, some(Cycle(13))))
  for year in spiral.first_year()..=spiral.final_year() {
    (x, y) = spiral.point_of(F64(year))
    expect spiral.year_at(x, y) == year
  }

  expect spiral.year_at(center, center) is none
}

test "the near years reach from forty back, and never outside the thousand" {
  spirals = [1, 500, 1000].map(year => Spiral(year, :near, none))
  expect spirals.map(spiral => (spiral.first_year(), spiral.final_year()))
    == [(1, 120), (460, 579), (881, 1000)]
}

test "wound to a cycle, each of its years has another straight outside it" (cycle: Cycle) {
  spiral = Spiral(300, :near, cycle)
  angle = spiral.angle_of(300.0)
  expect any n in 1..=11 {
    spiral.angle_of(F64(300 + n * cycle)).is_near(angle + tau, 0.001)
  }
}

test "the years keep their directions while the hand goes round" {
  var spiral = Spiral(1, :near, none)
  before = spiral.angle_of(30.0)
  for _ in 0..99 { spiral.glide_toward(Spiral(9, :near, none), 0.2) }
  expect spiral.now == 9.0 and spiral.angle_of(30.0).is_near(before, 0.001)
}
