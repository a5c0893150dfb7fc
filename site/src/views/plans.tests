import json
import test_tabs { BrowserTab, becomes_true, css, wait }
import ../rules/game { Entry, Journal }
import ../rules/long_game { long_game_until }
import ./helpers {
  carry, expect_game, open_game, open_plans, open_saved, pass_years, plans_in, twigs_in, year_of,
}

with test_tabs

const no_plan = "No single carry in the next 19 years makes them."

fn remarks(tab: BrowserTab) -> List<Text> { tab.texts(css(".verdict p")) }

test "a new forest has three plans for the 9s, one for the 11s and none for the 13s" {
  tab = open_game()
  open_plans(tab, 9)
  expect remarks(tab).is_empty()
    and plans_in(tab) == [
      "In year 3, carry the 4s from Alder Hollow to Beech Hill. The 4s and 5s meet there in year 11, and lay 9,999 eggs of the 9s.",
      "In year 1, carry the 5s from Beech Hill to Alder Hollow. The 4s and 5s meet there in year 11, and lay 6,400 eggs of the 9s.",
      "In year 1, carry the 4s from Elm Ridge to Beech Hill. The 4s and 5s meet there in year 21, and lay 10,000 eggs of the 9s.",
    ]
  open_plans(tab, 11)
  expect plans_in(tab) == [
    "In year 7, carry the 7s from Alder Hollow to Elm Ridge. The 4s and 7s meet there in year 21, and lay 9,518 eggs of the 11s.",
  ]
  open_plans(tab, 13)
  expect remarks(tab) == [no_plan] and plans_in(tab).is_empty()
}

test "every cycle can be looked at, and that changes nothing" {
  set_time_limit(2m)
  journal = long_game_until(22)
  tab = open_saved(journal)
  for cycle in 2..=19 {
    open_plans(tab, cycle)
    expect plans_in(tab).all(plan => plan.ends_with("eggs of the {cycle}s."))
    expect plans_in(tab).is_empty() == remarks(tab).has(no_plan)
  }

  expect_game(tab, 22, journal.entries)
  expect tab.count(css("#wanted option")) == 18 and tab.is_disabled("Undo")
}

test "the 7s' plans follow the years, and a collision that's coming anyway is told of" {
  tab = open_game()
  open_plans(tab, 7)
  expect remarks(tab) == ["Their first eggs will be laid in Alder Hollow in year 7."]
  expect plans_in(tab)[0]
    == "In year 1, carry the 3s from Alder Hollow to Elm Ridge. The 3s and 4s meet there in year 13, and lay 10,000 eggs of the 7s."
  pass_years(tab, 7)
  expect remarks(tab).is_empty()
    and plans_in(tab)[0]
      == "In year 9, carry the 4s from Elm Ridge to Alder Hollow. The 3s and 4s meet there in year 13, and lay 9,314 eggs of the 7s."
  pass_years(tab, 12)
  expect remarks(tab) == [no_plan] and plans_in(tab).is_empty()
}

fn eggs_due(tab: BrowserTab) -> List<Text> { remarks(tab).filter(remark => remark != no_plan) }

test "a cycle's next eggs are dated, whether they're its own or a collision's" {
  set_time_limit(2m)
  tab = open_game()
  open_plans(tab, 11)
  expect eggs_due(tab).is_empty()
  open_plans(tab, 7)
  expect eggs_due(tab) == ["Their first eggs will be laid in Alder Hollow in year 7."]
  pass_years(tab, 6)
  expect eggs_due(tab).is_empty()
  carry(tab, 7, "Alder Hollow", "Chestnut Dell")
  tab.click("Plans")
  expect eggs_due(tab) == ["Their next eggs will be laid in Chestnut Dell in year 14."]
  pass_years(tab, 7)
  expect eggs_due(tab) == ["Their next eggs will be laid in Alder Hollow in year 19."]
  pass_years(tab, 5)
  expect eggs_due(tab) == ["Their next eggs will be laid in Chestnut Dell in year 21."]
}

test "the 3s' own eggs are dated, and not those of a later collision" {
  tab = open_saved(Journal { year: 7, entries: [Entry { year: 7, deed: :carry(0, 4, 7, :all) }] })
  open_plans(tab, 3)
  expect eggs_due(tab) == ["Their next eggs will be laid in Alder Hollow in year 10."]
}

test "the next eggs are dated even with no plan, and no collision that lays them" {
  tab = open_saved(Journal { year: 13 })
  open_plans(tab, 3)
  expect remarks(tab) == [no_plan, "Their next eggs will be laid in Alder Hollow in year 16."]
}

test "of two woods that have the next eggs in one year, the first from A to F is named" {
  tab = open_saved(Journal { year: 3, entries: [Entry { year: 1, deed: :carry(4, 2, 4, :half) }] })
  open_plans(tab, 4)
  expect eggs_due(tab) == ["Their next eggs will be laid in Chestnut Dell in year 5."]
  pass_years(tab, 2)
  expect twigs_in(tab, 2).size == 1 and twigs_in(tab, 4).size == 1
}

test "the next eggs are dated while the years run" {
  tab = open_game()
  open_plans(tab, 5)
  tab.click("Play")
  expect tab.is_visible("Their next eggs will be laid in Beech Hill in year 6.")
  expect becomes_true(5s, () => year_of(tab) == 6) and tab.is_visible("Pause")
  expect tab.is_visible("Their next eggs will be laid in Beech Hill in year 11.")
}

test "the list follows a move, Undo and another window" {
  tab = open_game()
  open_plans(tab, 9)
  before = plans_in(tab)
  carry(tab, 3, "Alder Hollow", "Beech Hill")
  tab.click("Plans")
  expect plans_in(tab) != before
  tab.click("Undo")
  expect plans_in(tab) == before
  tab.store(:local, "forest", json.encode(Journal { year: 70 }))
  expect plans_in(tab).is_empty()
}

test "no plan is listed while the years run, and those of the year they stop in then are" {
  tab = open_game()
  open_plans(tab, 11)
  tab.click("Swift")
  tab.click("Play")
  expect tab.is_visible("Plans are listed when the years stop.")
  expect plans_in(tab).is_empty() and remarks(tab).is_empty()
  wait(1s)
  expect plans_in(tab).size == 1 and plans_in(tab)[0].starts_with("In year 7, carry the 7s")
}

test "in year 600 of the long game, the 6s have three plans and the 8s are coming anyway" {
  tab = open_saved(long_game_until(600))
  open_plans(tab, 6)
  expect plans_in(tab) == [
    "In year 601, carry the 13s from Alder Hollow to Dogwood Bend. The 13s and 19s meet there in year 640, and lay 9,999 eggs of the 6s.",
    "In year 602, carry the 19s from Dogwood Bend to Alder Hollow. The 13s and 19s meet there in year 640, and lay 9,999 eggs of the 6s.",
    "In year 604, carry the 11s from Dogwood Bend to Elm Ridge. The 11s and 17s meet there in year 736, and lay 10,000 eggs of the 6s.",
  ]
  open_plans(tab, 8)
  expect remarks(tab) == [no_plan, "Their next eggs will be laid in Dogwood Bend in year 659."]
}

test "the long game's last plans for the 4s run out before it ends" {
  tab = open_saved(long_game_until(970))
  open_plans(tab, 4)
  expect plans_in(tab) == [
    "In year 978, carry the 13s from Chestnut Dell to Beech Hill. The 13s and 17s meet there in year 991, and lay 10,000 eggs of the 4s.",
    "In year 974, carry the 17s from Beech Hill to Chestnut Dell. The 13s and 17s meet there in year 991, and lay 9,999 eggs of the 4s.",
  ]
  pass_years(tab, 9)
  expect remarks(tab) == [no_plan] and plans_in(tab).is_empty()
}

test "a plan names every cycle that comes up in its collision" {
  tab = open_saved(long_game_until(8))
  open_plans(tab, 3)
  expect plans_in(tab).has(
    "In year 13, carry the 4s from Elm Ridge to Beech Hill. The 4s, 5s and 7s meet there in year 21, and lay 2,050 eggs of the 3s."
  )
}

test "where the strip names parents to cross, Find a plan shows that cycle's plans" {
  // In year 8 the 7s are doomed, and in year 14 they're gone.
  tab = open_saved(Journal { year: each(8, 14) })
  open_plans(tab, 7)
  sevens = plans_in(tab)
  open_plans(tab, 13)
  tab.click("Cycles")
  tab.press_in("Find a plan", "enter")
  expect tab.value("Cycle to breed") == "7" and tab.is_focused("Cycle to breed")
  expect plans_in(tab) == sevens and not sevens.is_empty()
}

test "the strip offers no plan where it names no parents" {
  // These have the welcome, a coming collision, news, and a cycle that's out of reach.
  tab = open_saved(Journal { year: each(1, 2, 7, 70) })
  expect not tab.is_visible("Find a plan")
}

test "on a phone, Find a plan brings the plans into view, and all the notebook's tabs fit" {
  tab = open_saved(Journal { year: 8 })
  tab.resize(each(320, 390), 700)
  tab.click("Look at Dogwood Bend")
  tab.click("Find a plan")
  wait(1s)
  (strip, controls) = (tab.bounding_box(css(".guide")), tab.bounding_box(css(".controls")))
  for box in tab.bounding_boxes(css("#wanted, .plans li:first-child")) {
    expect strip.y + strip.height <= box.y and box.y + box.height <= controls.y
  }

  expect not tab.overflows_horizontally(css(".notebook [role=tablist]"))
  expect not tab.overflows_horizontally(css("html"))
}
