import test_tabs { css, wait }
import ./helpers { open_game, year_of }

with test_tabs

test "the help stops the years, and keeps the shortcuts from reaching the forest" {
  tab = open_game()
  tab.click("Play")
  tab.click("How to play")
  tab.press("n")
  wait(2s)
  expect tab.is_visible("How to keep a forest") and year_of(tab) == 2
  tab.click("Back to the forest")
  expect tab.count(css("dialog")) == 0
}

test "each shortcut does what the help says" {
  tab = open_game()
  tab.click("Plant a wood in Far Oaks")
  tab.press("s")
  wait(1s)
  tab.press("n")
  expect year_of(tab) == 4
  tab.press("ctrl+z")
  expect year_of(tab) == 1
  tab.press("ctrl+shift+z")
  tab.press("p")
  expect year_of(tab) == 5 and tab.is_visible("Pause")
  tab.press("?")
  expect tab.is_visible("How to keep a forest")
}
