import math { tau }
import test_tabs { BrowserTab, TestColor, wait }
import ./helpers { carry, color_in, open_game, pass_years, rgb }

with test_tabs

// Where a year is on the first calendar, which has years 1 to 120 at twenty to a turn.
fn place_of(year: Int) -> (F64, F64) {
  (radius, angle) = (58.0 + 166.0 * F64(year - 1) / 119.0, tau * F64(year) / 20.0)
  (240.0 + radius * angle.sin(), 240.0 - radius * angle.cos())
}

fn color_beside(tab: BrowserTab, year: Int, dx: F64, dy: F64) -> TestColor {
  (x, y) = place_of(year)
  color_in(tab, ".spiral", 480.0, x + dx, y + dy)
}

test "a past year's bead has a slice for each cycle that came up" {
  tab = open_game()
  pass_years(tab, 9)
  wait(2s)
  expect rgb(color_beside(tab, 7, 4.0, 0.0)) == (0x9b, 0xdb, 0x6e)
  expect rgb(color_beside(tab, 7, -4.0, 0.0)) == (0x5e, 0xc8, 0xe5)
  expect color_beside(tab, 8, 5.0, 4.0).a == 0
}

// A full bead this far out has a radius of 11.7, and a collision's ring is 2.8 beyond that.
fn is_ringed(tab: BrowserTab, year: Int) -> Bool {
  rgb(color_beside(tab, year, 0.0, 14.5)) == (0xf0, 0xc0, 0x68)
}

test "a coming collision is ringed as soon as the keeper sets it up" {
  tab = open_game()
  wait(1s)
  expect not is_ringed(tab, 21)
  carry(tab, 5, "Beech Hill", "Elm Ridge")
  wait(1s)
  expect is_ringed(tab, 21)
}
