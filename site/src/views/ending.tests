import test_tabs { css, wait }
import ../rules/game { Journal }
import ../rules/long_game { long_game_until }
import ./helpers { carry, open_saved, pass_years, year_of }

with test_tabs

test "a forest that falls silent can be turned back to its last twigs, and saved" {
  tab = open_saved(Journal { year: 125 })
  tab.click("Play")
  wait(2s)
  expect tab.texts(css("dialog h2")) == ["The forest fell silent in year 126"]

  // The 3s came up 8 times, the 4s 21 times in two groves, the 5s 26 times and the 7s once.
  expect tab.texts(css("dialog dd")) == ["56", "4", "0 of 10"]
  tab.click(css("dialog button", text: "Turn back to year 121"))
  expect year_of(tab) == 121 and tab.has_text(css(".guide"), "Last chance for the 5s.")
  carry(tab, 5, "Beech Hill", "Chestnut Dell")
  pass_years(tab, 6)
  expect year_of(tab) == 127 and tab.count(css("dialog")) == 0
}

test "time stops at the thousandth year" {
  tab = open_saved(long_game_until(999))
  tab.click("Play")
  wait(2s)
  expect tab.texts(css("dialog h2")) == ["1,000 summers, and still singing"]
  expect tab.has_text(css("dialog"), "10 of 10")
  tab.click("See the calendar")
  expect year_of(tab) == 1000 and tab.is_disabled("Play") and tab.is_disabled("Next year")
  expect tab.attribute("All 1,000", "aria-pressed") == "true"
  tab.click("New forest")
  tab.click("Start over")
  expect year_of(tab) == 1
}

test "a brood that is due after the last year can't be run to" {
  // Beech Hill's 11s are due in year 1000, and its 19s in 1001.
  tab = open_saved(long_game_until(999))
  tab.click("Look at Beech Hill")
  expect tab.is_enabled("Run to year 1000, for the 11s")
  expect tab.is_disabled("Run to year 1001, for the 19s")
}

test "a finished game isn't given up for a new forest without a yes" {
  tab = open_saved(long_game_until(1000))
  place = each("dialog", ".guide")
  if place == ".guide" { tab.click("See the calendar") }
  tab.click(css("{place} button", text: "New forest"))
  tab.press("escape")
  tab.reload()
  expect year_of(tab) == 1000
}

test "a yes in the ending starts a new forest, and leaves no dialog open" {
  tab = open_saved(Journal { year: 126 })
  tab.click(css("dialog button", text: "New forest"))
  tab.press("escape")
  expect tab.texts(css("dialog h2")) == ["The forest fell silent in year 126"]
  tab.click(css("dialog button", text: "New forest"))
  tab.click("Start over")
  pass_years(tab, 1)
  expect year_of(tab) == 2 and tab.count(css("dialog")) == 0
}
