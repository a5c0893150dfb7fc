// The buttons that let the years pass. What stops the years is in pausing.tests.
import test_tabs { wait }
import ./helpers { open_game, pass_years, year_of }

with test_tabs

test "the page opens on year 1, and waits there for a press" {
  tab = open_game()
  wait(2s)
  expect year_of(tab) == 1
  pass_years(tab, 1)
  expect year_of(tab) == 2
}

test "Play runs the years at the chosen pace, and Pause stops them" {
  tab = open_game()
  tab.click("Play")
  expect year_of(tab) == 2

  // At a year and a half a second, this is long enough for three more.
  wait(2400ms)
  tab.click("Pause")
  expect year_of(tab) == 5
  wait(2s)
  expect year_of(tab) == 5
}

test "Next swarm skips the quiet years" {
  tab = open_game()
  tab.click("Next swarm")
  wait(1s)
  expect year_of(tab) == 3
}
