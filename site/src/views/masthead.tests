import test_tabs { role, wait }
import ./helpers { open_game, pass_years, year_of }

with test_tabs

test "the page opens on year 1, and waits there for a press" {
  tab = open_game()
  wait(2s)
  expect year_of(tab) == 1
  pass_years(tab, 1)
  expect year_of(tab) == 2
}

test "Play runs the years at the chosen pace, and Pause stops them" {
  tab = open_game()
  tab.click("Play")
  expect year_of(tab) == 2

  // At a year and a half a second, this is long enough for three more.
  wait(2400ms)
  tab.click("Pause")
  expect year_of(tab) == 5
  wait(2s)
  expect year_of(tab) == 5
}

test "the years stop for news, even at the swiftest pace" {
  tab = open_game()
  tab.click("Swift")
  tab.click("Play")
  wait(2s)
  expect year_of(tab) == 7 and tab.is_visible("Play")
  expect tab.has_text(role(:status), "Hybrid 7s are in the twigs.")
}

test "Next swarm skips the quiet years" {
  tab = open_game()
  tab.click("Next swarm")
  wait(1s)
  expect year_of(tab) == 3
}

test "picking up a twig stops the years" {
  tab = open_game()
  pass_years(tab, 1)
  tab.click("Play")
  tab.click("Twig of 4s in Alder Hollow")
  wait(2s)
  expect year_of(tab) == 3 and tab.is_visible("Put it back")
}

test "the forest waits while its tab is hidden" {
  tab = open_game()
  tab.click("Play")
  tab.hide()
  wait(1m)
  tab.show()
  expect year_of(tab) == 2
}

test "a twig that is pressed doesn't hatch under the pointer" {
  tab = open_game()
  pass_years(tab, 1)
  tab.click("Play")
  tab.hover("Twig of 4s in Alder Hollow")
  tab.pointer_down()
  wait(2s)
  tab.pointer_up()
  expect year_of(tab) == 3 and tab.is_visible("Put it back")
}
