import test_tabs { css }
import ./helpers { open_game, pass_years }

with test_tabs

test "the table tells the living cycles from those that died out" {
  tab = open_game()
  pass_years(tab, 21)
  tab.click("Cycles")
  expect tab.texts(css("tbody tr")) == [
    "3 died out year 1 year 22 8",
    "4 40,000 year 1 year 21 10",
    "5 40,000 year 1 year 21 5",
    "7 died out year 7 year 14 1",
  ]
  expect tab.is_visible("Wind to the 3s, which died out") and tab.is_visible("Wind to the 4s")
}
