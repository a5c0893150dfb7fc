// What a reload keeps, and what happens when a save is broken or has no room.
import test_tabs { css }
import ../rules/game { Entry }
import ./helpers { carry, expect_game, open_game, pass_years, plant_far_oaks, twigs_in, year_of }

with test_tabs

test "a reload keeps the year and the keeper's moves" {
  tab = open_game()
  carry(tab, 5, "Beech Hill", "Chestnut Dell")
  pass_years(tab, 5)
  tab.reload()
  expect year_of(tab) == 6 and twigs_in(tab, 2) == ["5 40k"]
}

test "a save that couldn't have been played is set aside, and the keeper is told" {
  text = each("not a journal", `{"year":900,"entries":[]}`)
  tab = open_game()
  tab.store(:local, "forest", text, is_heard: false)
  tab.reload()
  expect year_of(tab) == 1
  expect tab.has_text(css(".toast"), "The saved forest couldn't be read")
  pass_years(tab, 1)
  expect_game(tab, 2, [])
  expect tab.stored(:local, "forest.unread") == text
}

test "if the browser has no room for the save, the keeper is told and can play on" {
  tab = open_game()
  tab.set_storage_full(true)
  tab.click("Plant a wood in Far Oaks")
  expect tab.is_visible("Your changes couldn't be saved on this device.")
  tab.set_storage_full(false)
  pass_years(tab, 1)
  expect_game(tab, 2, [plant_far_oaks])
}

test "a save that is old for want of room isn't taken for another tab's" {
  tab = open_game()
  pass_years(tab, 1)
  tab.set_storage_full(true)
  tab.click("Plant a wood in Far Oaks")
  pass_years(tab, 2)
  expect year_of(tab) == 4 and tab.is_enabled("Undo")
  tab.set_storage_full(false)
  pass_years(tab, 1)
  expect_game(tab, 5, [Entry { year: 2, deed: :plant(5) }])
}
