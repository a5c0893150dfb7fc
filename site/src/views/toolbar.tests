import test_tabs { css, wait }
import ./helpers { carry, open_game, pass_years, twigs_in, year_of }

with test_tabs

test "a reload keeps the year and the keeper's moves" {
  tab = open_game()
  carry(tab, 5, "Beech Hill", "Chestnut Dell")
  pass_years(tab, 5)
  tab.reload()
  expect year_of(tab) == 6 and twigs_in(tab, 2) == ["5 40k"]
}

test "a save that couldn't have been played is set aside, and the keeper is told" {
  tab = open_game()
  tab.store(:local, "forest", each("not a journal", `{"year":900,"entries":[]}`), is_heard: false)
  tab.reload()
  expect year_of(tab) == 1
  expect tab.has_text(css(".toast"), "The saved forest couldn't be read")
}

test "Undo goes back to just before the last move, and Redo returns" {
  tab = open_game()
  expect tab.is_disabled("Undo")
  tab.click("Plant a wood in Far Oaks")
  carry(tab, 5, "Beech Hill", "Far Oaks")
  pass_years(tab, 2)
  tab.click("Undo")
  expect year_of(tab) == 1 and twigs_in(tab, 1) == ["5 40k"]
  expect tab.texts(css(".acorns")) == ["1 acorn"]
  tab.click("Redo")
  expect year_of(tab) == 3
}

test "Undo empties the keeper's hand, since the twig may no longer be there" {
  tab = open_game()
  carry(tab, 5, "Beech Hill", "Chestnut Dell")
  tab.click("Twig of 5s in Chestnut Dell")
  tab.click("Undo")
  expect tab.count(css(".landing")) == 0 and twigs_in(tab, 1) == ["5 40k"]
}

test "the calendar turns back to a past year, and that is saved" {
  tab = open_game()
  pass_years(tab, 2)
  tab.click("Plant a wood in Far Oaks")
  tab.press_in(css(".spiral"), "left")
  tab.click("Turn back to it")
  tab.reload()
  expect year_of(tab) == 2 and tab.texts(css(".acorns")) == ["2 acorns"]
}

test "starting over asks first, and can be undone" {
  tab = open_game()
  pass_years(tab, 2)
  tab.click("More")
  tab.click("Start a new forest")
  tab.press("escape")
  expect year_of(tab) == 3
  tab.click("More")
  tab.click("Start a new forest")
  tab.click("Start over")
  expect year_of(tab) == 1
  tab.click("Undo")
  expect year_of(tab) == 3
}

test "two tabs keep one forest, and neither can undo the other's moves" {
  (first, second) = (open_game(), open_game())
  first.click("Plant a wood in Far Oaks")
  first.click("Twig of 5s in Beech Hill")
  carry(second, 5, "Beech Hill", "Far Oaks")
  wait(200ms)
  expect twigs_in(first, 5) == ["5 40k"] and first.count(css(".landing")) == 0
  expect first.is_disabled("Undo")
}

test "the years run through the news if the keeper would rather" {
  tab = open_game()
  tab.click("More")
  tab.click("Pause for news")
  tab.press("escape")
  tab.click("Swift")
  tab.click("Play")
  wait(1s)
  expect year_of(tab) > 7
}
