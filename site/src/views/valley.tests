import test_tabs { BrowserTab, wait }
import ./helpers { color_in, open_game, pass_years, rgb }

with test_tabs

test "trees stand in a wood, and not in a clearing" {
  tab = open_game()
  crown = color_in(tab, ".scenery", 960.0, 76.0, 210.0)
  sunset = color_in(tab, ".scenery", 960.0, 556.0, 210.0)
  expect crown.g > crown.r and sunset.r > sunset.g
}

// Whether the blue of the 4s is this far down in their lane of Alder Hollow.
fn is_blue_at(tab: BrowserTab, depth: F64) -> Bool {
  rgb(color_in(tab, ".wildlife", 960.0, 80.0, 330.0 + depth)) == (0x5e, 0xc8, 0xe5)
}

test "a brood is drawn in its color, and climbs as its year comes nearer" {
  // These are a nymph's tail when it has two years to go, and its head when it has one.
  (deep, shallow) = (49.0, 14.0)
  tab = open_game()
  wait(1s)
  expect is_blue_at(tab, deep) and not is_blue_at(tab, shallow)
  pass_years(tab, 1)
  wait(1s)
  expect is_blue_at(tab, shallow) and not is_blue_at(tab, deep)
}
