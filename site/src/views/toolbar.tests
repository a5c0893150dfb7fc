import json
import test_tabs { BrowserTab, css, wait }
import ../rules/game { Entry, Journal }
import ../rules/long_game { long_game_until }
import ./helpers {
  carry, expect_game, open_game, open_saved, pass_years, plant_far_oaks, toggle_pause_for_news,
  twigs_in, year_of,
}

with test_tabs

test "a reload keeps the year and the keeper's moves" {
  tab = open_game()
  carry(tab, 5, "Beech Hill", "Chestnut Dell")
  pass_years(tab, 5)
  tab.reload()
  expect year_of(tab) == 6 and twigs_in(tab, 2) == ["5 40k"]
}

test "a save that couldn't have been played is set aside, and the keeper is told" {
  text = each("not a journal", `{"year":900,"entries":[]}`)
  tab = open_game()
  tab.store(:local, "forest", text, is_heard: false)
  tab.reload()
  expect year_of(tab) == 1
  expect tab.has_text(css(".toast"), "The saved forest couldn't be read")
  pass_years(tab, 1)
  expect_game(tab, 2, [])
  expect tab.stored(:local, "forest.unread") == text
}

test "Undo goes back to just before the last move, and Redo returns" {
  tab = open_game()
  expect tab.is_disabled("Undo")
  tab.click("Plant a wood in Far Oaks")
  carry(tab, 5, "Beech Hill", "Far Oaks")
  pass_years(tab, 2)
  tab.click("Undo")
  expect year_of(tab) == 1 and twigs_in(tab, 1) == ["5 40k"]
  expect tab.texts(css(".acorns")) == ["1 acorn"]
  tab.click("Redo")
  expect year_of(tab) == 3
}

test "Undo and Redo go through several moves in order, and each stop is saved" {
  carrying = Entry { year: 3, deed: :carry(0, 5, 4, :all) }
  tab = open_game()
  tab.click("Plant a wood in Far Oaks")
  pass_years(tab, 2)
  carry(tab, 4, "Alder Hollow", "Far Oaks")
  pass_years(tab, 1)
  expect_game(tab, 4, [plant_far_oaks, carrying])
  tab.click("Undo")
  expect_game(tab, 3, [plant_far_oaks])
  tab.click("Undo")
  expect_game(tab, 1, [])
  expect tab.is_disabled("Undo")
  tab.click("Redo")
  expect_game(tab, 3, [plant_far_oaks])
  tab.click("Redo")
  expect_game(tab, 4, [plant_far_oaks, carrying])

  // Another move takes the place of the one that was undone.
  tab.click("Undo")
  tab.click("Plant a wood in Dogwood Bend")
  expect_game(tab, 3, [plant_far_oaks, Entry { year: 3, deed: :plant(3) }])
  expect tab.is_disabled("Redo")
}

test "once a year has passed there's nothing to redo, by the button or its key" {
  tab = open_game()
  tab.click("Plant a wood in Dogwood Bend")
  tab.click("Undo")
  pass_years(tab, 5)
  expect tab.is_disabled("Redo")
  tab.press("ctrl+shift+z")
  expect_game(tab, 6, [])
  expect tab.texts(css(".acorns")) == ["2 acorns"]
}

test "turning back can't be redone once Play has run on" {
  tab = open_game()
  pass_years(tab, 8)
  tab.press("b")
  tab.click("Undo")
  expect tab.is_enabled("Redo")
  tab.click("Play")
  wait(1s)
  expect year_of(tab) > 9 and tab.is_disabled("Redo")
}

test "a passing year leaves Undo its steps, and what was undone before it doesn't come back" {
  tab = open_game()
  tab.click("Plant a wood in Dogwood Bend")
  tab.click("Plant a wood in Far Oaks")
  tab.click("Undo")
  pass_years(tab, 1)
  expect tab.is_disabled("Redo")
  tab.click("Undo")
  expect_game(tab, 1, [])
  expect tab.texts(css(".acorns")) == ["2 acorns"]
  tab.press("ctrl+shift+z")
  expect_game(tab, 2, [Entry { year: 1, deed: :plant(3) }])
  expect tab.texts(css(".acorns")) == ["1 acorn"] and tab.is_disabled("Redo")
}

test "a key that passes no year, since the game has ended, leaves Redo alone" {
  tab = open_saved(Journal { year: 126 })
  tab.click(css("dialog button", text: "Turn back to year 121"))
  expect year_of(tab) == 121
  tab.click("Undo")
  tab.click("See the calendar")
  for key in ["n", "p", "s"] { tab.press(key) }
  tab.click("Redo")
  expect_game(tab, 121, [])
}

test "a move that's refused leaves nothing to undo" {
  tab = open_game()
  tab.drag("Twig of 5s in Beech Hill", css("#plot-3"))
  expect twigs_in(tab, 1) == ["5 40k"] and tab.is_disabled("Undo")
  tab.drag("Twig of 5s in Beech Hill", css("#plot-2"))
  expect twigs_in(tab, 2) == ["5 40k"] and tab.is_enabled("Undo")
}

test "Undo empties the keeper's hand, since the twig may no longer be there" {
  tab = open_game()
  carry(tab, 5, "Beech Hill", "Chestnut Dell")
  tab.click("Twig of 5s in Chestnut Dell")
  tab.click("Undo")
  expect tab.count(css(".landing")) == 0 and twigs_in(tab, 1) == ["5 40k"]
}

test "the calendar turns back to a past year, and that is saved" {
  tab = open_game()
  pass_years(tab, 2)
  tab.click("Plant a wood in Far Oaks")
  tab.press_in(css(".spiral"), "left")
  tab.click("Turn back to it")
  tab.click("Turn back")
  tab.reload()
  expect year_of(tab) == 2 and tab.texts(css(".acorns")) == ["2 acorns"]
}

test "starting over asks first, and can be undone" {
  tab = open_game()
  pass_years(tab, 2)
  tab.click("More")
  tab.click("Start a new forest")
  tab.press("escape")
  expect year_of(tab) == 3
  tab.click("More")
  tab.click("Start a new forest")
  tab.click("Start over")
  expect year_of(tab) == 1
  tab.click("Undo")
  expect year_of(tab) == 3
}

test "two tabs keep one forest, and neither can undo the other's moves" {
  (first, second) = (open_game(), open_game())
  first.click("Plant a wood in Far Oaks")
  first.click("Twig of 5s in Beech Hill")
  carry(second, 5, "Beech Hill", "Far Oaks")
  wait(200ms)
  expect twigs_in(first, 5) == ["5 40k"] and first.count(css(".landing")) == 0
  expect first.is_disabled("Undo")
}

test "a move in one tab stops the years that are running in another, and neither is lost" {
  (first, second) = (open_game(), open_game())
  first.click("Play")
  wait(1200ms)
  second.click("Plant a wood in Far Oaks")
  wait(2s)
  planting = Entry { year: 3, deed: :plant(5) }
  for tab in [first, second] {
    expect_game(tab, 3, [planting])
    expect tab.is_visible("Play") and tab.texts(css(".acorns")) == ["1 acorn"]
  }
}

test "a tab that missed another's saves doesn't write its old forest over them" {
  tab = open_game()
  newer = long_game_until(500)
  tab.store(:local, "forest", json.encode(newer), is_heard: false)
  pass_years(tab, 1)
  expect_game(tab, 500, newer.entries)
}

type Change =
  | play
  | next_year
  | next_swarm
  | previous_swarm
  | plant
  | carry
  | undo
  | redo
  | turn_back
  | start_over

fn make(tab: BrowserTab, change: Change) {
  match change {
    :play => tab.click("Play")
    :next_year => tab.click("Next year")
    :next_swarm => tab.click("Next swarm")
    :previous_swarm => {
      tab.click("Previous swarm")
      tab.click("Turn back")
    }
    :plant => tab.click("Plant a wood in Dogwood Bend")
    :carry => carry(tab, 4, "Alder Hollow", "Chestnut Dell")
    :undo => tab.click("Undo")
    :redo => tab.click("Redo")
    :turn_back => {
      tab.press_in(css(".spiral"), "left")
      tab.click("Turn back to it")
    }
    :start_over => {
      tab.click("More")
      tab.click("Start a new forest")
      tab.click("Start over")
    }
  }
}

test "whatever is done in a tab that has fallen behind, it catches up and the save is kept" {
  set_time_limit(2m)
  change = Change.all[each(0..Change.all.size)]

  // This leaves a move to undo, one to redo, and twigs and an acorn for another.
  tab = open_game()
  tab.click("Plant a wood in Far Oaks")
  pass_years(tab, 2)
  carry(tab, 4, "Alder Hollow", "Far Oaks")
  tab.click("Undo")

  newer = long_game_until(30)
  tab.store(:local, "forest", json.encode(newer), is_heard: false)
  make(tab, change)
  wait(1s)
  expect_game(tab, 30, newer.entries)
  expect tab.is_visible("Play") and tab.is_disabled("Undo") and tab.is_disabled("Redo")
}

test "if the browser has no room for the save, the keeper is told and can play on" {
  tab = open_game()
  tab.set_storage_full(true)
  tab.click("Plant a wood in Far Oaks")
  expect tab.is_visible("Your changes couldn't be saved on this device.")
  tab.set_storage_full(false)
  pass_years(tab, 1)
  expect_game(tab, 2, [plant_far_oaks])
}

test "a save that is old for want of room isn't taken for another tab's" {
  tab = open_game()
  pass_years(tab, 1)
  tab.set_storage_full(true)
  tab.click("Plant a wood in Far Oaks")
  pass_years(tab, 2)
  expect year_of(tab) == 4 and tab.is_enabled("Undo")
  tab.set_storage_full(false)
  pass_years(tab, 1)
  expect_game(tab, 5, [Entry { year: 2, deed: :plant(5) }])
}

test "the years run through the news if the keeper would rather" {
  tab = open_game()
  toggle_pause_for_news(tab)
  tab.click("Swift")
  tab.click("Play")
  wait(1s)
  expect year_of(tab) > 7
}
