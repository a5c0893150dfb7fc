import test_tabs { css, wait }
import ./helpers { open_game, year_of }

with test_tabs

test "the help stops the years, and keeps the shortcuts from reaching the forest" {
  tab = open_game()
  tab.click("Play")
  tab.click("How to play")
  tab.press("n")
  wait(2s)
  expect tab.is_visible("How to keep a forest") and year_of(tab) == 2
  tab.click("Back to the forest")
  expect tab.count(css("dialog")) == 0
}

test "each shortcut does what the help says" {
  tab = open_game()
  tab.click("Plant a wood in Far Oaks")
  tab.press("s")
  wait(1s)
  tab.press("n")
  expect year_of(tab) == 4
  tab.press("ctrl+z")
  expect year_of(tab) == 1
  tab.press("ctrl+shift+z")
  tab.press("p")
  expect year_of(tab) == 5 and tab.is_visible("Pause")
  tab.press("?")
  expect tab.is_visible("How to keep a forest")
  expect tab.has_text(css(".help"), "Page Up and Page Down go ten, and Home and End go to its ends")
}

test "the help gives Previous swarm and its key" {
  tab = open_game()
  tab.click("How to play")
  topics = tab.texts(css(".topics p"))
  expect topics.any(text => text.starts_with("Previous swarm, the button beside Undo or the key B"))
  tab.click("Keyboard shortcuts")
  expect tab.texts(css(".help dl"))[0].contains("Previous swarm B")
}

test "the help explains plans, and following one" {
  tab = open_game()
  tab.click("How to play")
  expect tab.has_text(css(".help"), "one carry of a whole twig, this year or in the next 19")
  expect tab.has_text(css(".help"), "The years stop when it's time")
}
