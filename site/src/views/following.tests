// Following a plan, and what ends it.
import json
import test_tabs { BrowserTab, becomes_true, css, wait }
import ../rules/game { Entry, Journal }
import ./helpers {
  carry, expect_game, follow, followed_in, headlines, notices_in, open_game, open_plans, open_saved,
  pass_years, plans_in, plant_far_oaks, toggle_pause_for_news, turn_back_to, twigs_in, year_of,
}

with test_tabs

const nines = "In year 3, carry the 4s from Alder Hollow to Beech Hill. The 4s and 5s meet there in year 11, and lay 9,999 eggs of the 9s."

const elevens = "In year 7, carry the 7s from Alder Hollow to Elm Ridge. The 4s and 7s meet there in year 21, and lay 9,518 eggs of the 11s."

const saved_nines = `{"wanted":9,"carry":{"year":3,"from":0,"to":1,"cycle":4}}`

const nines_are_off = "Your plan for the 9s is off."

fn open_following_nines() -> BrowserTab {
  tab = open_game()
  follow(tab, 9)
  expect followed_in(tab) == nines
  tab
}

test "following isn't a move, outlasts a reload, and shows in a second window" {
  set_time_limit(2m)
  tab = open_following_nines()
  expect tab.is_disabled("Undo") and tab.stored(:local, "forest") is none
  expect tab.stored(:local, "plan") == saved_nines
  tab.reload()
  expect followed_in(tab) == nines and followed_in(open_game()) == nines
}

test "one plan is followed at a time, and is shown whatever the list is doing" {
  tab = open_following_nines()
  follow(tab, 11)
  open_plans(tab, 13)
  expect followed_in(tab) == elevens
  tab.click("Play")
  expect followed_in(tab) == elevens and tab.is_visible("Pause")
  tab.press_in("Stop following", "enter")
  expect followed_in(tab) == "" and notices_in(tab).is_empty()
  tab.reload()
  expect followed_in(tab) == ""
}

test "only the followed plan's row says Following, and no row moves for it" {
  tab = open_game()
  tab.resize(320, 700)
  open_plans(tab, 9)
  sizes = row_sizes(tab)
  follow(tab, 9, place: 2)
  expect tab.texts(css(".plans button")) == ["Follow", "Following", "Follow"]
  expect row_sizes(tab) == sizes
  tab.click("Stop following")
  expect tab.texts(css(".plans button")) == ["Follow", "Follow", "Follow"]
}

fn row_sizes(tab: BrowserTab) -> List<(F64, F64)> {
  tab.bounding_boxes(css(".plans .what")).map(box => (box.width, box.height))
}

test "a plan is brought up to date until a move spoils it, and Undo doesn't revive it" {
  tab = open_following_nines()
  carry(tab, 3, "Alder Hollow", "Beech Hill")
  expect followed_in(tab) == nines.replace("9,999", "6,400")
  tab.click("Undo")
  expect followed_in(tab) == nines and notices_in(tab).is_empty()
  carry(tab, 5, "Beech Hill", "Chestnut Dell")
  expect followed_in(tab) == "" and notices_in(tab) == [nines_are_off]
  tab.click("Undo")
  expect followed_in(tab) == "" and plans_in(tab)[0] == nines
}

test "Redo can spoil a plan too, and following leaves it there to be done" {
  tab = open_game()
  carry(tab, 5, "Beech Hill", "Chestnut Dell")
  tab.click("Undo")
  follow(tab, 9)
  tab.click("Redo")
  expect followed_in(tab) == "" and notices_in(tab) == [nines_are_off]
}

test "turning back doesn't count a plan, and its carry by hand ends it quietly and comes true" {
  set_time_limit(2m)
  tab = open_game()
  follow(tab, 11)
  pass_years(tab, 4)
  turn_back_to(tab, 2)
  expect year_of(tab) == 2 and tab.count(css("dialog")) == 0 and followed_in(tab) == elevens
  pass_years(tab, 5)
  carry(tab, 7, "Alder Hollow", "Elm Ridge")
  expect followed_in(tab) == "" and notices_in(tab).is_empty()
  pass_years(tab, 14)
  tab.click("Look at Elm Ridge")
  expect year_of(tab) == 21
    and tab.texts(css(".waiting li")).any(row => row.starts_with("11 9,518 eggs."))
}

test "half of the twig isn't the plan's carry, and nor is the same carry in another year" {
  tab = open_saved(Journal { year: 3 })
  follow(tab, 9)
  tab.click("Twig of 4s in Alder Hollow")
  tab.click("Half")
  tab.click("Hang it in Beech Hill")

  // That half lays the 9s anyway, so the other half is no plan.
  expect followed_in(tab) == "" and notices_in(tab) == [nines_are_off]

  tab.store(:local, "forest", json.encode(Journal { year: 5 }))
  tab.store(:local, "plan", `{"wanted":9,"carry":{"year":9,"from":4,"to":1,"cycle":4}}`)
  tab.reload()
  expect followed_in(tab).starts_with("In year 9, carry the 4s from Elm Ridge to Beech Hill.")
  carry(tab, 4, "Elm Ridge", "Beech Hill")
  expect followed_in(tab) == "" and notices_in(tab) == [nines_are_off]
}

test "a plan is off once its year has gone by, and turning back doesn't revive it" {
  tab = open_following_nines()
  toggle_pause_for_news(tab)
  tab.click("Play")
  wait(1s)
  expect year_of(tab) == 3 and notices_in(tab).is_empty()
  wait(600ms)
  expect_game(tab, 4, [])
  expect followed_in(tab) == "" and notices_in(tab) == [nines_are_off]
  turn_back_to(tab, 2)
  expect year_of(tab) == 2 and followed_in(tab) == ""
}

test "a plan is off if turning back puts its carry more than 19 years away" {
  tab = open_saved(Journal { year: 3 })
  tab.store(:local, "plan", `{"wanted":9,"carry":{"year":21,"from":4,"to":1,"cycle":4}}`)
  turn_back_to(tab, 2)
  expect followed_in(tab).starts_with("In year 21, carry")
  turn_back_to(tab, 1)
  expect followed_in(tab) == "" and notices_in(tab) == [nines_are_off]
}

test "a new forest ends a plan quietly, though it would work there and in turning back to year 1" {
  tab = open_following_nines()
  pass_years(tab, 1)
  turn_back_to(tab, 1)
  expect followed_in(tab) == nines
  tab.click("More")
  tab.click("Start a new forest")
  tab.click("Start over")
  expect followed_in(tab) == "" and notices_in(tab).is_empty()
  tab.click("Undo")
  expect followed_in(tab) == ""
}

test "an old save has no plan, and one that can't be read or doesn't work is dropped" {
  set_time_limit(2m)
  saved: Text? = each(
    none,
    "not a plan",
    `{"wanted":9,"carry":{"year":5,"from":0,"to":6,"cycle":4}}`,
    `{"wanted":9,"carry":{"year":9007199254740991,"from":0,"to":1,"cycle":4}}`,
    saved_nines,
  )
  entries = [plant_far_oaks]
  tab = open_saved(Journal { year: 4, entries })
  tab.store(:local, "plan", saved, is_heard: false)
  tab.reload()
  expect_game(tab, 4, entries)
  expect followed_in(tab) == ""

  // The last of them would work in year 3.
  turn_back_to(tab, 3)
  expect_game(tab, 3, entries)
  expect followed_in(tab) == "" and notices_in(tab).is_empty()
}

test "a saved plan that doesn't work is forgotten as the page opens" {
  tab = open_saved(Journal { year: 4 })
  tab.store(:local, "plan", saved_nines, is_heard: false)
  tab.reload()
  tab.store(:local, "forest", json.encode(Journal { year: 3 }))
  expect year_of(tab) == 3 and followed_in(tab) == ""
}

test "a plan that a window left unjudged isn't revived by the next change" {
  // A window that still has the page from before there were plans would save just the forest.
  tab = open_following_nines()
  tab.store(:local, "forest", json.encode(Journal { year: 4 }))
  expect followed_in(tab) == ""
  turn_back_to(tab, 3)
  expect year_of(tab) == 3 and followed_in(tab) == "" and notices_in(tab).is_empty()
}

test "two windows follow one plan, and that costs neither its Undo" {
  set_time_limit(2m)
  (first, second) = (open_game(), open_game())
  first.click("Plant a wood in Far Oaks")
  wait(200ms)
  follow(second, 9)
  wait(200ms)
  expect followed_in(first) == nines and first.is_enabled("Undo")
  carry(first, 5, "Beech Hill", "Chestnut Dell")
  first.click("Undo")
  wait(200ms)
  expect followed_in(first) == "" and followed_in(second) == ""
  expect notices_in(first) == [nines_are_off] and notices_in(second).is_empty()
}

test "a window that hadn't heard of a plan still ends it when it spoils it" {
  tab = open_game()
  tab.store(:local, "plan", saved_nines, is_heard: false)
  carry(tab, 5, "Beech Hill", "Chestnut Dell")
  tab.click("Undo")
  tab.reload()
  expect followed_in(tab) == ""
}

test "a move that's dropped, in a window that has fallen behind, doesn't end the plan" {
  tab = open_following_nines()
  tab.store(:local, "forest", json.encode(Journal { year: 2 }), is_heard: false)
  carry(tab, 5, "Beech Hill", "Chestnut Dell")
  expect_game(tab, 2, [])
  expect followed_in(tab) == nines and notices_in(tab).is_empty()
}

test "Follow, in a window that has fallen behind, doesn't put a stale plan in a good one's place" {
  tab = open_game()
  follow(tab, 11)
  open_plans(tab, 9)
  tab.store(:local, "forest", json.encode(Journal { year: 4 }), is_heard: false)
  tab.click(css(".plans li:first-child button"))
  expect_game(tab, 4, [])
  expect followed_in(tab) == elevens
}

test "with no room to save it, a plan is still followed, and still ends" {
  tab = open_game()
  follow(tab, 11)
  tab.set_storage_full(true)
  follow(tab, 9)
  pass_years(tab, 1)
  expect followed_in(tab) == nines
  pass_years(tab, 2)
  turn_back_to(tab, 2)
  expect followed_in(tab) == ""
}

const time_for_fours = "Time to carry the 4s from Alder Hollow to Beech Hill."

test "the years stop and wait in the carry's year, and Carry it is an ordinary move" {
  set_time_limit(2m)
  tab = open_following_nines()
  tab.click("Swift")
  tab.click("Play")
  expect becomes_true(2s, () => year_of(tab) == 3)
  expect headlines(tab) == [time_for_fours] and tab.is_visible("Play")
  wait(200ms)
  tab.click("Play")
  wait(1s)
  expect_game(tab, 3, [])

  tab.press_in("Carry it", "enter")
  expect_game(tab, 3, [Entry { year: 3, deed: :carry(0, 1, 4, :all) }])
  expect followed_in(tab) == "" and notices_in(tab).is_empty() and not tab.is_visible("Carry it")
  tab.click("Play")
  wait(2s)
  tab.click("Look at Beech Hill")
  expect year_of(tab) == 11
    and tab.texts(css(".waiting li")).any(row => row.starts_with("9 9,999 eggs."))

  tab.click("Undo")
  expect_game(tab, 3, [])
  expect twigs_in(tab, 0) == ["4 40k"] and followed_in(tab) == "" and headlines(tab) == ["Next:"]
}

test "the carry is announced beside other news" {
  tab = open_saved(Journal { year: 5 })
  follow(tab, 11)
  tab.click("Run to year 7, in Alder Hollow")
  wait(1s)
  expect headlines(tab)
    == ["Time to carry the 7s from Alder Hollow to Elm Ridge.", "Hybrid 7s are in the twigs."]
}

test "a run to a later year stops for the carry, as does a key that's held down" {
  tab = open_following_nines()
  if each(true, false) {
    tab.click("Run to year 7, in Alder Hollow")
  } else {
    tab.key_down("n")
    tab.key_repeat("n")
    wait(600ms)
    tab.key_repeat("n")
  }

  wait(1s)
  expect year_of(tab) == 3 and headlines(tab) == [time_for_fours]
}

test "a plan for this very year is news at once, and only its own twig is marked" {
  tab = open_game()
  carry(tab, 3, "Alder Hollow", "Chestnut Dell")
  tab.click("Twig of 4s in Elm Ridge")
  tab.click("Half")
  tab.click("Hang it in Chestnut Dell")
  tab.store(:local, "plan", `{"wanted":9,"carry":{"year":1,"from":2,"to":1,"cycle":4}}`)
  expect headlines(tab) == ["Time to carry the 4s from Chestnut Dell to Beech Hill."]
  expect tab.count(css(".in-the-news")) == 1
    and tab.name_of(css(".in-the-news")) == "Twig of 4s in Chestnut Dell"
  tab.click("Plans")
  tab.click("Stop following")
  expect tab.count(css(".in-the-news, .guide.urgent")) == 0
}

test "a plan that another window follows stops the years if it's already due" {
  tab = open_saved(Journal { year: 2 })
  tab.click("Play")
  tab.store(:local, "plan", saved_nines)
  wait(2s)
  expect year_of(tab) == 3 and headlines(tab) == [time_for_fours]
}

test "when two windows both press Carry it, it's carried once and neither says that it's off" {
  set_time_limit(2m)
  first = open_saved(Journal { year: 3 })
  follow(first, 9)
  second = open_game()
  expect headlines(second) == [time_for_fours]
  first.click("Carry it")
  if second.is_visible("Carry it") { second.click("Carry it") }
  wait(200ms)
  for tab in [first, second] {
    expect_game(tab, 3, [Entry { year: 3, deed: :carry(0, 1, 4, :all) }])
    expect followed_in(tab) == "" and notices_in(tab).is_empty()
  }
}
