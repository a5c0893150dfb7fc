// Turning the calendar back, and what the keeper is asked first.
import test_tabs { BrowserTab, css }
import ../rules/long_game { long_game_until }
import ./helpers { open_saved, year_of }

with test_tabs

// Chooses a year on the spiral, where none is chosen yet, and asks to turn back to it.
fn turn_back_to(tab: BrowserTab, year: Int) {
  tab.focus(css(".spiral"))
  for _ in year..year_of(tab) { tab.press("left") }
  tab.click("Turn back to it")
}

test "turning back loses no move without a yes" {
  tab = open_saved(long_game_until(500))
  turn_back_to(tab, 480)
  tab.reload()
  expect year_of(tab) == 500
}
