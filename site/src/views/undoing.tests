// Undo and Redo, and what a passing year does to them.
import json
import random
import test_tabs { BrowserTab, css, wait }
import ../rules/game { Entry, Journal }
import ./helpers {
  carry, expect_game, open_game, open_saved, pass_years, plant_far_oaks, toggle_pause_for_news,
  twigs_in, year_of,
}

with test_tabs

test "Undo goes back to just before the last move, and Redo returns" {
  tab = open_game()
  expect tab.is_disabled("Undo")
  tab.click("Plant a wood in Far Oaks")
  carry(tab, 5, "Beech Hill", "Far Oaks")
  pass_years(tab, 2)
  tab.click("Undo")
  expect year_of(tab) == 1 and twigs_in(tab, 1) == ["5 40k"]
  expect tab.texts(css(".acorns")) == ["1 acorn"]
  tab.click("Redo")
  expect year_of(tab) == 3
}

test "Undo and Redo go through several moves in order, and each stop is saved" {
  carrying = Entry { year: 3, deed: :carry(0, 5, 4, :all) }
  tab = open_game()
  tab.click("Plant a wood in Far Oaks")
  pass_years(tab, 2)
  carry(tab, 4, "Alder Hollow", "Far Oaks")
  pass_years(tab, 1)
  expect_game(tab, 4, [plant_far_oaks, carrying])
  tab.click("Undo")
  expect_game(tab, 3, [plant_far_oaks])
  tab.click("Undo")
  expect_game(tab, 1, [])
  expect tab.is_disabled("Undo")
  tab.click("Redo")
  expect_game(tab, 3, [plant_far_oaks])
  tab.click("Redo")
  expect_game(tab, 4, [plant_far_oaks, carrying])

  // Another move takes the place of the one that was undone.
  tab.click("Undo")
  tab.click("Plant a wood in Dogwood Bend")
  expect_game(tab, 3, [plant_far_oaks, Entry { year: 3, deed: :plant(3) }])
  expect tab.is_disabled("Redo")
}

test "once a year has passed there's nothing to redo, by the button or its key" {
  tab = open_game()
  tab.click("Plant a wood in Dogwood Bend")
  tab.click("Undo")
  pass_years(tab, 5)
  expect tab.is_disabled("Redo")
  tab.press("ctrl+shift+z")
  expect_game(tab, 6, [])
  expect tab.texts(css(".acorns")) == ["2 acorns"]
}

test "turning back can't be redone once Play has run on" {
  tab = open_game()
  pass_years(tab, 8)
  tab.press("b")
  tab.click("Undo")
  expect tab.is_enabled("Redo")
  tab.click("Play")
  wait(1s)
  expect year_of(tab) > 9 and tab.is_disabled("Redo")
}

test "a passing year leaves Undo its steps, and what was undone before it doesn't come back" {
  tab = open_game()
  tab.click("Plant a wood in Dogwood Bend")
  tab.click("Plant a wood in Far Oaks")
  tab.click("Undo")
  pass_years(tab, 1)
  expect tab.is_disabled("Redo")
  tab.click("Undo")
  expect_game(tab, 1, [])
  expect tab.texts(css(".acorns")) == ["2 acorns"]
  tab.press("ctrl+shift+z")
  expect_game(tab, 2, [Entry { year: 1, deed: :plant(3) }])
  expect tab.texts(css(".acorns")) == ["1 acorn"] and tab.is_disabled("Redo")
}

test "a key that passes no year, since the game has ended, leaves Redo alone" {
  tab = open_saved(Journal { year: 126 })
  tab.click(css("dialog button", text: "Turn back to year 121"))
  expect year_of(tab) == 121
  tab.click("Undo")
  tab.click("See the calendar")
  for key in ["n", "p", "s"] { tab.press(key) }
  tab.click("Redo")
  expect_game(tab, 121, [])
}

test "a move that's refused leaves nothing to undo" {
  tab = open_game()
  tab.drag("Twig of 5s in Beech Hill", css("#plot-3"))
  expect twigs_in(tab, 1) == ["5 40k"] and tab.is_disabled("Undo")
  tab.drag("Twig of 5s in Beech Hill", css("#plot-2"))
  expect twigs_in(tab, 2) == ["5 40k"] and tab.is_enabled("Undo")
}

test "Undo empties the keeper's hand, since the twig may no longer be there" {
  tab = open_game()
  carry(tab, 5, "Beech Hill", "Chestnut Dell")
  tab.click("Twig of 5s in Chestnut Dell")
  tab.click("Undo")
  expect tab.count(css(".landing")) == 0 and twigs_in(tab, 1) == ["5 40k"]
}

// The rest compares Undo and Redo with two plain lists of games, through drawn runs of play.
type Step = pass_years(key: Text) | move | undo | redo

const steps: List<Step> = [
  :pass_years("n"), :pass_years("s"), :pass_years("p"), :move, :move, :move, :undo, :undo, :undo,
  :redo, :redo,
]

fn saved_in(tab: BrowserTab) -> Journal {
  json.decode<Journal>(tab.stored(:local, "forest") else panic("nothing is saved"))
}

fn take_step(tab: BrowserTab, step: Step) {
  match step {
    :pass_years(key) => {
      tab.press(key)
      wait(200ms)
      if tab.is_visible("Pause") { tab.press("p") }
    }
    :move if tab.is_visible("Plant a wood in Far Oaks") => tab.click("Plant a wood in Far Oaks")
    :move => {
      tab.press("b")
      if tab.count(css("dialog")) > 0 { tab.click("Turn back") }
    }
    :undo => tab.press("ctrl+z")
    :redo => tab.press("ctrl+shift+z")
  }
}

test "Undo has every step, and Redo just those undone since the last year or move" {
  set_time_limit(2m)
  var dice = random.new(each(0..8))
  tab = open_saved(Journal { year: 30 })
  toggle_pause_for_news(tab)
  var done = List<Journal>(), undone = List<Journal>()
  for _ in 0..30 {
    (before, step) = (saved_in(tab), steps[dice.below(steps.size)])
    take_step(tab, step)
    match step {
      :pass_years(_) => {
        expect saved_in(tab).year > before.year
        undone.clear()
      }
      :move => {
        done.push(before)
        undone.clear()
      }
      :undo => {
        if not done.is_empty() { undone.push(before) }
        expect saved_in(tab) == (done.pop() else before)
      }
      :redo => {
        if not undone.is_empty() { done.push(before) }
        expect saved_in(tab) == (undone.pop() else before)
      }
    }

    expect tab.is_disabled("Undo") == done.is_empty()
    expect tab.is_disabled("Redo") == undone.is_empty()
  }
}
