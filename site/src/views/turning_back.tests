// Turning the calendar back, and what the keeper is asked first.
import test_tabs { BrowserTab, css, wait }
import ../rules/game { Entry, Journal }
import ../rules/long_game { long_game_until }
import ./helpers {
  carry, expect_game, open_game, open_saved, pass_years, plant_far_oaks, sevens_to_chestnut_dell,
  turn_back_to, twigs_in, year_of,
}

with test_tabs

test "turning back loses no move without a yes" {
  tab = open_saved(long_game_until(500))
  turn_back_to(tab, 480)
  tab.reload()
  expect year_of(tab) == 500
}

fn expect_question(tab: BrowserTab, year: Int, moves: Str) {
  expect tab.is_visible("Turn back to year {year}?")
  expect tab.has_text(css("dialog"), "This drops {moves}.")
}

test "turning back asks just when it would drop moves, and counts those of the chosen year" {
  set_time_limit(2m)
  tab = open_game()
  tab.click("Plant a wood in Far Oaks")
  pass_years(tab, 6)
  carry(tab, 7, "Alder Hollow", "Chestnut Dell")
  pass_years(tab, 3)
  turn_back_to(tab, 8)
  expect year_of(tab) == 8 and tab.count(css("dialog")) == 0

  turn_back_to(tab, 1)
  expect tab.is_visible("Turn back to year 1?")
  expect tab.is_visible(
    "This drops 2 moves. Undo can bring them back, until you leave the page or play in another window."
  )
  tab.click("Cancel")
  tab.reload()
  expect_game(tab, 8, [plant_far_oaks, sevens_to_chestnut_dell])

  turn_back_to(tab, 7)
  expect tab.is_visible("Turn back to year 7?")
  expect tab.is_visible(
    "This drops 1 move. Undo can bring it back, until you leave the page or play in another window."
  )
  tab.click("Turn back")
  expect_game(tab, 7, [plant_far_oaks])
  expect twigs_in(tab, 0).any(twig => twig.starts_with("7 ")) and twigs_in(tab, 2).is_empty()
  expect tab.is_visible("Coming collisions")
}

test "the years stop for the question, and a no changes nothing else" {
  tab = open_saved(Journal { year: 1, entries: [plant_far_oaks] })
  tab.click("Play")
  turn_back_to(tab, 1)
  wait(2s)
  expect_question(tab, 1, "1 move")
  tab.press("escape")
  wait(2s)
  expect_game(tab, 2, [plant_far_oaks])
  expect tab.is_visible("Play") and tab.is_disabled("Undo") and tab.is_focused("Turn back to it")
}

test "a silent forest's offer asks too, and a yes leaves no dialog open" {
  planting = Entry { year: 122, deed: :plant(3) }
  tab = open_saved(Journal { year: 126, entries: [planting] })
  place = each("dialog", ".guide")
  if place == ".guide" { tab.click("See the calendar") }
  offer = css("{place} button", text: "Turn back to year 121")
  tab.click(offer)
  tab.click("Cancel")
  expect_game(tab, 126, [planting])
  tab.click(offer)
  expect_question(tab, 121, "1 move")
  tab.click("Turn back")
  expect_game(tab, 121, [])
  expect tab.count(css("dialog")) == 0
}

test "a yes doesn't cover a move that another window has made since the question" {
  first = open_saved(Journal { year: 3, entries: [plant_far_oaks] })
  second = open_game()
  turn_back_to(first, 1)
  second.click("Plant a wood in Dogwood Bend")
  wait(200ms)
  first.click("Turn back")
  expect_question(first, 1, "2 moves")
  expect_game(second, 3, [plant_far_oaks, Entry { year: 3, deed: :plant(3) }])
  first.click("Turn back")
  expect_game(first, 1, [])
}

test "a yes does nothing once another window has gone back further" {
  first = open_saved(Journal { year: 8, entries: [sevens_to_chestnut_dell] })
  second = open_game()
  turn_back_to(first, 7)
  turn_back_to(second, 5)
  second.click("Turn back")
  wait(200ms)
  first.click("Turn back")
  expect_game(first, 5, [])
  expect first.count(css("dialog")) == 0
}

test "a new forest asks just once, though it drops moves" {
  tab = open_saved(Journal { year: 8, entries: [plant_far_oaks, sevens_to_chestnut_dell] })
  tab.click("More")
  tab.click("Start a new forest")
  tab.click("Start over")
  expect_game(tab, 1, [])
  expect tab.count(css("dialog")) == 0
}

test "Undo after turning back brings back the moves of the year that was left" {
  tab = open_game()
  pass_years(tab, 2)
  tab.click("Plant a wood in Far Oaks")
  turn_back_to(tab, 2)
  tab.click("Turn back")
  expect tab.texts(css(".acorns")) == ["2 acorns"]
  tab.click("Undo")
  expect year_of(tab) == 3 and tab.texts(css(".acorns")) == ["1 acorn"]
  tab.reload()
  expect_game(tab, 3, [Entry { year: 3, deed: :plant(5) }])
  expect tab.texts(css(".acorns")) == ["1 acorn"]
}

test "however the years are turned back, Undo and Redo go between the very same games unasked" {
  set_time_limit(2m)

  // There are moves before the silent forest's offer, in its year, and in the year that's left.
  entries = [
    plant_far_oaks,
    Entry { year: 121, deed: :plant(4) },
    Entry { year: 126, deed: :plant(3) },
  ]
  tab = open_saved(Journal { year: 126, entries })
  tab.click("See the calendar")
  year = each(125, 121, 1)
  match year {
    125 => turn_back_to(tab, 125)
    121 => tab.click("Turn back to year 121")
    else => tab.click("New forest")
  }

  tab.click(if year == 1 { "Start over" } else { "Turn back" })
  tab.click("Undo")
  expect_game(tab, 126, entries)
  tab.click("See the calendar")
  tab.click("Redo")
  expect_game(tab, year, entries.filter(entry => entry.year < year))
}

test "the questions say that Undo lasts until another window plays, and it does" {
  set_time_limit(2m)
  first = open_game()
  first.click("More")
  first.click("Start a new forest")
  expect first.is_visible(
    "Undo can bring this one back, until you leave the page or play in another window."
  )
  first.click("Cancel")
  pass_years(first, 6)
  carry(first, 7, "Alder Hollow", "Chestnut Dell")
  pass_years(first, 2)
  first.press("b")
  expect first.is_visible(
    "This drops 1 move. Undo can bring it back, until you leave the page or play in another window."
  )
  first.click("Turn back")
  second = open_game()
  wait(200ms)
  expect year_of(second) == 7
  first.click("Undo")
  expect_game(first, 9, [sevens_to_chestnut_dell])

  first.click("Redo")
  wait(200ms)
  pass_years(second, 1)
  wait(200ms)
  expect year_of(first) == 8 and first.is_disabled("Undo")
}

test "the calendar turns back to a past year, and that is saved" {
  tab = open_game()
  pass_years(tab, 2)
  tab.click("Plant a wood in Far Oaks")
  tab.press_in(css(".spiral"), "left")
  tab.click("Turn back to it")
  tab.click("Turn back")
  tab.reload()
  expect year_of(tab) == 2 and tab.texts(css(".acorns")) == ["2 acorns"]
}

test "starting over asks first, and can be undone" {
  tab = open_game()
  pass_years(tab, 2)
  tab.click("More")
  tab.click("Start a new forest")
  tab.press("escape")
  expect year_of(tab) == 3
  tab.click("More")
  tab.click("Start a new forest")
  tab.click("Start over")
  expect year_of(tab) == 1
  tab.click("Undo")
  expect year_of(tab) == 3
}
