// Several windows keep one forest, and one that has fallen behind catches up.
import json
import test_tabs { BrowserTab, css, wait }
import ../rules/game { Entry }
import ../rules/long_game { long_game_until }
import ./helpers { carry, expect_game, open_game, pass_years, twigs_in }

with test_tabs

test "two tabs keep one forest, and neither can undo the other's moves" {
  (first, second) = (open_game(), open_game())
  first.click("Plant a wood in Far Oaks")
  first.click("Twig of 5s in Beech Hill")
  carry(second, 5, "Beech Hill", "Far Oaks")
  wait(200ms)
  expect twigs_in(first, 5) == ["5 40k"] and first.count(css(".landing")) == 0
  expect first.is_disabled("Undo")
}

test "a move in one tab stops the years that are running in another, and neither is lost" {
  (first, second) = (open_game(), open_game())
  first.click("Play")
  wait(1200ms)
  second.click("Plant a wood in Far Oaks")
  wait(2s)
  planting = Entry { year: 3, deed: :plant(5) }
  for tab in [first, second] {
    expect_game(tab, 3, [planting])
    expect tab.is_visible("Play") and tab.texts(css(".acorns")) == ["1 acorn"]
  }
}

test "a tab that missed another's saves doesn't write its old forest over them" {
  tab = open_game()
  newer = long_game_until(500)
  tab.store(:local, "forest", json.encode(newer), is_heard: false)
  pass_years(tab, 1)
  expect_game(tab, 500, newer.entries)
}

type Change =
  | play
  | next_year
  | next_swarm
  | previous_swarm
  | plant
  | carry
  | undo
  | redo
  | turn_back
  | start_over

fn make(tab: BrowserTab, change: Change) {
  match change {
    :play => tab.click("Play")
    :next_year => tab.click("Next year")
    :next_swarm => tab.click("Next swarm")
    :previous_swarm => {
      tab.click("Previous swarm")
      tab.click("Turn back")
    }
    :plant => tab.click("Plant a wood in Dogwood Bend")
    :carry => carry(tab, 4, "Alder Hollow", "Chestnut Dell")
    :undo => tab.click("Undo")
    :redo => tab.click("Redo")
    :turn_back => {
      tab.press_in(css(".spiral"), "left")
      tab.click("Turn back to it")
    }
    :start_over => {
      tab.click("More")
      tab.click("Start a new forest")
      tab.click("Start over")
    }
  }
}

test "whatever is done in a tab that has fallen behind, it catches up and the save is kept" {
  set_time_limit(2m)
  change = Change.all[each(0..Change.all.size)]

  // This leaves a move to undo, one to redo, and twigs and an acorn for another.
  tab = open_game()
  tab.click("Plant a wood in Far Oaks")
  pass_years(tab, 2)
  carry(tab, 4, "Alder Hollow", "Far Oaks")
  tab.click("Undo")

  newer = long_game_until(30)
  tab.store(:local, "forest", json.encode(newer), is_heard: false)
  make(tab, change)
  wait(1s)
  expect_game(tab, 30, newer.entries)
  expect tab.is_visible("Play") and tab.is_disabled("Undo") and tab.is_disabled("Redo")
}
