// Going back to the swarm that was just missed.
import json
import test_tabs { BrowserTab, becomes_true, css, wait }
import ../rules/game { Entry, Journal }
import ../rules/long_game { long_game_until }
import ./helpers {
  carry, expect_game, follow, followed_in, notices_in, open_game, open_saved, pass_years,
  plant_far_oaks, sevens_to_chestnut_dell, twigs_in, year_of,
}

with test_tabs

// The notebook gives a twig's exact count, as in "5 6,016".
fn eggs_in(tab: BrowserTab, grove: Str) -> List<Text> {
  tab.click("Look at {grove}")
  rows = tab.texts(css(".waiting li")).filter(row => row.contains(" eggs."))
  rows.map(row => Text(row.cut_text(" eggs.").0))
}

test "each press goes back one more swarm, as far as year 1" {
  set_time_limit(2m)
  tab = open_game()
  tab.click("Twig of 5s in Beech Hill")
  tab.press("b")
  expect tab.is_disabled("Previous swarm") and tab.is_disabled("Undo")
  expect year_of(tab) == 1 and tab.is_visible("Put it back")

  pass_years(tab, 8)
  tab.click("Previous swarm")
  expect_game(tab, 7, [])
  expect tab.has_text(css(".guide"), "Hybrid 7s are in the twigs.")
  expect twigs_in(tab, 0) == ["3 10k", "4 10k", "7 10k"]
  expect eggs_in(tab, "Alder Hollow") == ["3 10,000", "4 10,000", "7 10,000"]
  for year in [6, 5, 4, 3, 1] {
    tab.press("b")
    expect_game(tab, year, [])
  }

  expect tab.is_disabled("Previous swarm")
}

test "holding B, or Enter on the button, goes back only once, and Undo and Redo go between" {
  tab = open_saved(Journal { year: 9 })
  key = each("b", "enter")
  if key == "enter" { tab.focus("Previous swarm") }
  tab.key_down(key)
  for _ in 0..10 {
    wait(200ms)
    tab.key_repeat(key)
  }

  tab.key_up(key)
  expect_game(tab, 7, [])
  tab.click("Undo")
  expect_game(tab, 9, [])
  tab.click("Redo")
  expect_game(tab, 7, [])
}

test "the keys still work once the button that was pressed has been disabled" {
  tab = open_saved(Journal { year: 3 })
  tab.click("Previous swarm")
  tab.press("n")
  expect year_of(tab) == 2
}

test "earlier moves are kept, and every window and a reload show the year" {
  set_time_limit(2m)
  (first, second) = (open_game(), open_game())
  first.click("Plant a wood in Dogwood Bend")
  pass_years(first, 2)
  carry(first, 4, "Alder Hollow", "Beech Hill")
  pass_years(first, 9)
  first.click("Previous swarm")
  expect eggs_in(first, "Beech Hill") == ["4 9,999", "5 10,000", "9 9,999"]
  expect first.texts(css(".acorns")) == ["1 acorn"]
  expect not first.is_visible("Plant a wood in Dogwood Bend")
  expect first.is_visible("Plant a wood in Far Oaks")
  wait(200ms)
  first.reload()
  moves = [Entry { year: 1, deed: :plant(3) }, Entry { year: 3, deed: :carry(0, 1, 4, :all) }]
  for tab in [first, second] { expect_game(tab, 11, moves) }
}

test "a twig in hand is put back, and the years stop" {
  tab = open_saved(Journal { year: 5 })
  tab.click("Twig of 4s in Elm Ridge")
  tab.press("b")
  expect year_of(tab) == 4 and tab.count(css(".landing, .carrying")) == 0
  expect eggs_in(tab, "Alder Hollow") == ["3 40,000"]
  tab.click("Play")
  expect becomes_true(2s, () => year_of(tab) == 6) and tab.is_visible("Pause")
  tab.press("b")
  wait(2s)
  expect year_of(tab) == 5 and tab.is_visible("Play")
}

test "it doesn't wait for news that has only just come" {
  tab = open_saved(Journal { year: 6 })
  tab.press("n")
  tab.press("b")
  expect_game(tab, 6, [])
}

test "a followed plan is judged afresh, and one that has ended stays ended" {
  set_time_limit(2m)
  tab = open_game()
  follow(tab, 11)
  expect tab.texts(css(".plans button")) == ["Following"]
  pass_years(tab, 5)
  tab.press("b")
  expect year_of(tab) == 5 and followed_in(tab).starts_with("In year 7, carry the 7s")
  pass_years(tab, 3)
  expect notices_in(tab) == ["Your plan for the 11s is off."]
  tab.press("b")
  expect year_of(tab) == 7 and followed_in(tab) == ""
  expect tab.texts(css(".plans button")) == ["Follow"]
}

test "a plan is off if the previous swarm is more than 19 years before its carry" {
  tab = open_saved(Journal { year: 3 })
  tab.store(:local, "plan", `{"wanted":9,"carry":{"year":21,"from":4,"to":1,"cycle":4}}`)
  tab.press("b")
  expect followed_in(tab) == "" and notices_in(tab) == ["Your plan for the 9s is off."]
}

test "a silent forest goes back to its last twig, once the closing words are put away" {
  tab = open_saved(Journal { year: 126 })
  tab.press("b")
  expect year_of(tab) == 126
  tab.press("escape")
  if each(true, false) { tab.click("Previous swarm") } else { tab.press("b") }
  expect year_of(tab) == 121 and tab.is_enabled("Play")
  expect eggs_in(tab, "Beech Hill") == ["5 6,016"] and twigs_in(tab, 1).size == 1
}

test "year 600 of the long game goes back to year 593" {
  tab = open_saved(long_game_until(600))
  tab.click("Previous swarm")
  expect year_of(tab) == 593 and eggs_in(tab, "Dogwood Bend") == ["11 40,000"]
}

test "the end of the long game goes back to year 991" {
  tab = open_saved(long_game_until(1000))
  tab.click("See the calendar")
  tab.press("b")
  expect year_of(tab) == 991 and eggs_in(tab, "Beech Hill") == ["17 40,000"]
  expect eggs_in(tab, "Chestnut Dell") == ["13 40,000"]
}

test "it asks before it drops a move that was made in the swarm's year or since" {
  set_time_limit(2m)
  move = each(
    sevens_to_chestnut_dell,
    Entry { year: 8, deed: :plant(3) },
    Entry { year: 9, deed: :plant(3) },
  )
  tab = open_saved(Journal { year: 9, entries: [plant_far_oaks, move] })
  tab.press("b")
  expect tab.is_visible("Turn back to year 7?")
  expect tab.has_text(css("dialog"), "This drops 1 move.")
  tab.click("Cancel")
  expect_game(tab, 9, [plant_far_oaks, move])
  tab.click("Previous swarm")
  tab.click("Turn back")
  expect_game(tab, 7, [plant_far_oaks])
  expect twigs_in(tab, 0) == ["3 10k", "4 10k", "7 10k"]
  tab.click("Undo")
  expect_game(tab, 9, [plant_far_oaks, move])
}

test "a yes skips no swarm that another window has reached since the question" {
  set_time_limit(2m)
  first = open_saved(Journal { year: 8, entries: [sevens_to_chestnut_dell] })
  second = open_game()
  first.press("b")

  // Year 8 is quiet, and year 9 has a swarm.
  (years, ends_in) = each((1, 7), (2, 10))
  pass_years(second, years)
  wait(200ms)
  first.click("Turn back")
  wait(200ms)
  for tab in [first, second] {
    expect_game(tab, ends_in, if ends_in == 7 { [] } else { [sevens_to_chestnut_dell] })
  }

  expect first.count(css("dialog")) == 0
}

test "nor does a yes land on a year that another window has made quiet" {
  // Only the 9s come up in year 20, and it takes this carry to breed them.
  fours = Entry { year: 3, deed: :carry(0, 1, 4, :all) }
  planting = Entry { year: 21, deed: :plant(5) }
  tab = open_saved(Journal { year: 21, entries: [fours, planting] })
  tab.press("b")
  expect tab.is_visible("Turn back to year 20?")
  tab.store(:local, "forest", json.encode(Journal { year: 21, entries: [planting] }))
  tab.click("Turn back")
  expect_game(tab, 21, [planting])
  expect tab.count(css("dialog")) == 0
}
