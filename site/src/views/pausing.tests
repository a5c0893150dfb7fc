// When the years stop by themselves, and stay stopped.
import test_tabs { becomes_true, css, wait }
import ./helpers { open_game, pass_years, year_of }

with test_tabs

test "a press that was meant for Pause doesn't run past the news" {
  tab = open_game()
  tab.click("Swift")
  tab.click("Play")
  expect becomes_true(2s, () => year_of(tab) == 7)
  wait(200ms)
  tab.click(css(".play"))
  wait(2s)
  expect year_of(tab) == 7 and tab.is_visible("Play")
  tab.click("Play")
  wait(2s)
  expect year_of(tab) == 19 and tab.has_text(css(".guide"), "Last chance for the 3s.")
}

test "a double click on Next year passes two years, unless the first has news" {
  tab = open_game()
  pass_years(tab, 1)
  tab.double_click("Next year")
  expect year_of(tab) == 4
  pass_years(tab, 2)
  tab.double_click("Next year")
  expect year_of(tab) == 7
}
