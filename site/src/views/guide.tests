import json
import test_tabs { BrowserTab, css, wait }
import ../rules/brood { cycles_of }
import ../rules/game { Entry, Game, Journal, replay }
import ../rules/grove { Share }
import ../rules/long_game { long_game_until }
import ./helpers {
  carry, headlines, hint, open_game, open_saved, pass_years, sevens_to_chestnut_dell,
  toggle_pause_for_news, twigs_in, warning, year_of,
}

with test_tabs

// Half of the 3s go from Alder Hollow to Elm Ridge, where they will meet the 4s in year 13.
const threes_to_elm_ridge = Entry { year: 4, deed: :carry(0, 4, 3, :half) }

// Reads any news, presses Play, and gives the year in which the years stop by themselves.
fn play(tab: BrowserTab) -> Int {
  wait(500ms)
  tab.click("Swift")
  tab.click("Play")
  while tab.is_visible("Pause") { wait(200ms) }
  year_of(tab)
}

fn marked_twigs(tab: BrowserTab) -> List<Text> { tab.texts(css(".in-the-news")) }

test "Play stops for a cycle's last eggs, though their parents were of other cycles" {
  tab = open_saved(Journal { year: 4, entries: [threes_to_elm_ridge] })
  expect play(tab) == 7 and headlines(tab) == ["Hybrid 7s are in the twigs."]
  expect play(tab) == 13 and headlines(tab) == ["Last chance for the 7s."]
  expect marked_twigs(tab) == ["7 10k"]
}

fn open_at_the_last_sevens() -> BrowserTab {
  open_saved(Journal { year: 13, entries: [threes_to_elm_ridge] })
}

test "the warning goes when a move saves the cycle, and comes back if that is undone" {
  tab = open_at_the_last_sevens()
  carry(tab, 7, "Elm Ridge", "Chestnut Dell")
  expect headlines(tab) == ["Next:"] and marked_twigs(tab).is_empty()
  tab.click("Undo")
  expect headlines(tab) == ["Last chance for the 7s."]
  tab.click("Redo")
  expect play(tab) == 16 and headlines(tab) == ["Last chance for the 3s."]
}

test "the warning stays after a move that doesn't save the cycle" {
  tab = open_at_the_last_sevens()
  carry(tab, 7, "Elm Ridge", "Alder Hollow")
  expect headlines(tab) == ["Last chance for the 7s."] and marked_twigs(tab) == ["7 10k"]
}

test "a last chance for hybrids is named along with the others" {
  tab = open_saved(Journal { year: 13, entries: [Entry { year: 5, deed: :carry(4, 0, 4, :all) }] })
  expect headlines(tab) == ["Last chance for the 3s, 4s and 7s."]
}

test "Play runs past eggs whose cycle will lay again in another grove" {
  tab = open_saved(Journal { year: 7, entries: [threes_to_elm_ridge, sevens_to_chestnut_dell] })
  expect play(tab) == 16
}

test "a forest that is left alone stops for each piece of news, and for nothing else" {
  set_time_limit(2m)
  tab = open_game()
  expect play(tab) == 7 and headlines(tab) == ["Hybrid 7s are in the twigs."]
  expect play(tab) == 19 and headlines(tab) == ["Last chance for the 3s."]
  expect play(tab) == 61 and headlines(tab) == ["Last chance for the 4s."]
  expect play(tab) == 90 and headlines(tab) == ["The wood at Elm Ridge has fallen."]
  expect play(tab) == 121 and headlines(tab) == ["Last chance for the 5s."]
  expect play(tab) == 126 and headlines(tab) == ["The forest fell silent in year 126."]
}

test "a run to a later year stops at a last chance on the way" {
  tab = open_saved(Journal { year: 11, entries: [threes_to_elm_ridge] })
  tab.click("Run to year 14, for the 7s")
  wait(2s)
  expect year_of(tab) == 13 and headlines(tab) == ["Last chance for the 7s."]
}

test "turning on Pause for news stops the years in a last chance that they were running through" {
  tab = open_saved(Journal { year: 12, entries: [threes_to_elm_ridge] })
  toggle_pause_for_news(tab)
  tab.click("Play")
  expect year_of(tab) == 13 and tab.is_visible("Pause")
  toggle_pause_for_news(tab)
  wait(2s)
  expect year_of(tab) == 13 and headlines(tab) == ["Last chance for the 7s."]
}

test "two woods that fall together are each in the news until they're replanted" {
  tab = open_saved(long_game_until(221))
  expect headlines(tab)
    == ["The wood at Dogwood Bend has fallen.", "The wood at Far Oaks has fallen."]
  tab.click("Plant a wood in Far Oaks")
  expect headlines(tab) == ["The wood at Dogwood Bend has fallen."]
}

const wait_for_eggs =
  "They're in the forest. When they next lay, carry a twig to a wood that has few birds."

const cross_threes_and_fours = "Carry twigs so that the 3s and 4s come up together."

// Expects the same hint from this year to that one, and stops there.
fn expect_hint_through(tab: BrowserTab, last: Int, expected: Str) {
  expect hint(tab) == expected
  for _ in year_of(tab)..last {
    pass_years(tab, 1)
    expect hint(tab) == expected
  }
}

test "the 7s' first eggs are promised until they're laid" {
  tab = open_saved(Journal { year: 2 })
  expect_hint_through(tab, 6, "Their first eggs will be laid in Alder Hollow in year 7.")
}

test "hybrids that are left to be eaten get a warning, and the parents to cross for more" {
  tab = open_saved(Journal { year: 8 })
  expect_hint_through(tab, 13, "{warning} {cross_threes_and_fours}")
  pass_years(tab, 1)
  expect year_of(tab) == 14 and hint(tab) == cross_threes_and_fours
}

test "a collision that brings a cycle back lays its next eggs, and not its first" {
  next_eggs = "Their next eggs will be laid in Elm Ridge in year 25."
  tab = open_saved(Journal { year: 13 })
  carry(tab, 3, "Alder Hollow", "Elm Ridge")
  expect hint(tab) == "{warning} {next_eggs}"
  pass_years(tab, 1)
  expect hint(tab) == next_eggs
}

test "a move that brings hybrid eggs within the cycle lifts the warning, and Undo brings it back" {
  tab = open_saved(Journal { year: 9 })
  carry(tab, 4, "Elm Ridge", "Alder Hollow")
  expect hint(tab) == wait_for_eggs
  tab.click("Undo")
  expect hint(tab) == "{warning} {cross_threes_and_fours}"
  tab.click("Redo")
  pass_years(tab, 4)
  expect twigs_in(tab, 0).has("7 9.3k")
}

test "the warning begins once a last chance has gone by" {
  tab = open_saved(Journal { year: 8, entries: [threes_to_elm_ridge] })
  expect_hint_through(tab, 12, wait_for_eggs)
  pass_years(tab, 1)
  expect headlines(tab) == ["Last chance for the 7s."]
  pass_years(tab, 1)
  expect hint(tab) == "{warning} {cross_threes_and_fours}"
}

test "a doomed cycle that nothing can make is still the one that's suggested" {
  tab = open_saved(Journal { year: 19, entries: [threes_to_elm_ridge] })
  expect tab.has_text(css(".guide"), "Next: Raise a chorus of 7s.")
  expect hint(tab)
    == "{warning} No two living cycles make them. Breed others first, or turn back the calendar."
}

test "the 11s get the warning as the 7s do" {
  tab = open_saved(Journal {
    year: 22,
    entries: [
      sevens_to_chestnut_dell,
      Entry { year: 7, deed: :plant(3) },
      Entry { year: 9, deed: :carry(4, 2, 4, :all) },
    ],
  })

  expect tab.has_text(css(".guide"), "Next: Raise a chorus of 11s.")
  expect hint(tab) == "{warning} Carry twigs so that the 4s and 7s come up together."
}

const promise_of_year_seven = "watch the 3s and 4s of Alder Hollow meet in year 7"

test "the welcome doesn't promise a meeting that the keeper has called off" {
  tab = open_game()
  expect tab.has_text(css(".guide"), promise_of_year_seven)
  carry(tab, 3, "Alder Hollow", "Chestnut Dell")
  expect not tab.has_text(css(".guide"), promise_of_year_seven)
  expect hint(tab) == cross_threes_and_fours
}

test "after any first twig, the welcome's meeting is promised just if it then comes" {
  set_time_limit(2m)
  tab = open_game()
  for from, home in Game().forest.groves {
    for twig in home.twigs() {
      for to in 0..6 {
        for share in [Share.all, :half] {
          entries = [Entry { year: 1, deed: :carry(from, to, twig.cycle, share) }]
          later = replay(Journal { year: 7, entries }) else continue
          tab.store(:local, "forest", json.encode(Journal { year: 1, entries }))
          wait(200ms)
          expect tab.has_text(css(".guide"), promise_of_year_seven)
            == (cycles_of(later.this_year().summers[0].emerged) == [3, 4])
        }
      }
    }
  }
}
