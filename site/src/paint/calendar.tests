import ../rules/long_game { long_game_in }
import ../rules/outlook

fn distance_to(patch: Patch, x: F64, y: F64) -> F64 {
  across = max((x - patch.x).abs() - patch.width / 2.0, 0.0)
  across.hypot(max((y - patch.y).abs() - patch.height / 2.0, 0.0))
}

test "no century's label touches a bead or strays from its year, however the spiral is wound" {
  game = long_game_in(each(1, 100, 333, 600, 1000))
  forecast = outlook.forecast(game.forest)
  swarms = (game.history + forecast).filter(year => year.has_emergence())
  for cycle in 1..=19 {
    spiral = Spiral(game.year(), :whole, Cycle.of(cycle))
    found = century_labels(spiral, [game.history, forecast])
    expect found.size >= 3
    for century in found {
      // Two years move a point a third of a pixel outward.
      radius = (century.patch.x - center).hypot(century.patch.y - center)
      expect radius.is_near(spiral.radius_of(F64(century.year)), 0.34)
      for year in swarms {
        (x, y) = spiral.point_of(F64(year.number))
        share = if year.summers.any(summer => summer.is_collision()) { 1.2 } else { 0.83 }
        expect distance_to(century.patch, x, y) > spiral.room_at(F64(year.number)) * share
      }
    }
  }
}

test "only the centuries that are crowded by beads go without a label" {
  (year, first_labeled) = each((1, 100), (1000, 400))
  game = long_game_in(year)
  found = century_labels(Spiral(year, :whole, none), [game.history, outlook.forecast(game.forest)])
  expect found.size == 11 - first_labeled / 100 and found[0].year == first_labeled
}
