import math { tau }
import test_tabs { BrowserTab, TestColor, css, wait }
import ../rules/game { Journal }
import ../rules/long_game { long_game_until }
import ./helpers { carry, color_in, follow, open_game, open_saved, pass_years, rgb, year_of }

with test_tabs

// Where a year is on the first calendar, which has years 1 to 120 at twenty to a turn.
fn place_of(year: Int) -> (F64, F64) {
  (radius, angle) = (58.0 + 166.0 * F64(year - 1) / 119.0, tau * F64(year) / 20.0)
  (240.0 + radius * angle.sin(), 240.0 - radius * angle.cos())
}

fn color_beside(tab: BrowserTab, year: Int, dx: F64, dy: F64) -> TestColor {
  (x, y) = place_of(year)
  color_in(tab, ".spiral", 480.0, x + dx, y + dy)
}

test "a past year's bead has a slice for each cycle that came up" {
  tab = open_game()
  pass_years(tab, 9)
  wait(2s)
  expect rgb(color_beside(tab, 7, 4.0, 0.0)) == (0x9b, 0xdb, 0x6e)
  expect rgb(color_beside(tab, 7, -4.0, 0.0)) == (0x5e, 0xc8, 0xe5)
  expect color_beside(tab, 8, 5.0, 4.0).a == 0
}

// A full bead this far out has a radius of 11.7, and a collision's ring is 2.8 beyond that.
fn is_ringed(tab: BrowserTab, year: Int) -> Bool {
  rgb(color_beside(tab, year, 0.0, 14.5)) == (255, 255, 255)
}

test "a coming collision is ringed as soon as the keeper sets it up" {
  tab = open_game()
  wait(1s)
  expect not is_ringed(tab, 21)
  carry(tab, 5, "Beech Hill", "Elm Ridge")
  wait(1s)
  expect is_ringed(tab, 21)
}

fn point_at_year(tab: BrowserTab, year: Int) {
  (x, y) = place_of(year)
  scale = tab.bounding_box(css(".spiral")).width / 480.0
  tab.point_at(css(".spiral"), x * scale, y * scale)
}

test "pointing at a year tells who comes up in it, and what the birds take" {
  tab = open_game()
  point_at_year(tab, 6)
  expect tab.texts(css(".foresight h2")) == ["Year 6 in 5 years"]

  // The 60 birds that year 1 left have thinned to 52, which eat 25 each.
  expect tab.texts(css(".swarms li")) == ["Beech Hill 5 1,300 of 40,000 eaten"]
  point_at_year(tab, 8)
  expect tab.is_visible("A quiet summer, with nothing above ground.")
  tab.hover(css("h1"))
  expect tab.is_visible("Coming collisions")
}

test "a year that is clicked can be run to" {
  tab = open_game()
  point_at_year(tab, 5)
  tab.pointer_down()
  tab.pointer_up()
  tab.click("Run to it")
  wait(1s)
  expect year_of(tab) == 5 and tab.is_visible("Coming collisions")
}

test "the arrow keys go from year to year, and stop at the first" {
  tab = open_game()
  pass_years(tab, 1)
  tab.press_in(css(".spiral"), "right")
  expect tab.texts(css(".foresight h2")) == ["Year 3 in 1 year"]
  for _ in 0..4 { tab.press("left") }
  expect tab.texts(css(".foresight h2")) == ["Year 1 1 year ago"]
  expect tab.count(css(".swarms li")) == 3
}

fn year_chosen_by(tab: BrowserTab, key: Str) -> Text? {
  tab.press_in(css(".spiral"), key)
  tab.attribute(css(".spiral"), "aria-valuenow")
}

test "Page Up and Page Down go ten years, and Home and End go to the ends of those shown" {
  tab = open_game()
  keys = ["pageup", "end", "pageup", "pagedown", "home", "pagedown"]
  expect keys.filter_map(key => year_chosen_by(tab, key)) == ["11", "120", "120", "110", "1", "1"]
  tab.click("All 1,000")
  expect year_chosen_by(tab, "end") == "1000"
  expect tab.texts(css(".foresight h2")) == ["Year 1000 in 999 years"]
}

test "later in the game, those keys keep to the years shown, and don't scroll the page" {
  tab = open_saved(long_game_until(100))
  tab.resize(390, 600)
  tab.focus(css(".spiral"))
  wait(600ms)
  top = tab.bounding_box(css(".spiral")).y
  for (key, year) in [("pagedown", "90"), ("home", "60"), ("pageup", "70"), ("end", "179")] {
    expect year_chosen_by(tab, key) == year
    wait(600ms)
    expect tab.bounding_box(css(".spiral")).y == top
  }
}

test "the forecast ends 140 years ahead, but a year beyond it can still be run to" {
  tab = open_game()
  tab.click("All 1,000")
  for _ in 0..14 { tab.press_in(css(".spiral"), "pageup") }
  expect tab.texts(css(".foresight h2")) == ["Year 141 in 140 years"]
  expect tab.texts(css(".foresight p")) == ["A quiet summer, with nothing above ground."]
  expect tab.is_visible("Run to it")
  expect year_chosen_by(tab, "right") == "142"
  expect tab.texts(css(".foresight p")) == ["That is too far off to foresee."]
  expect tab.is_visible("Run to it")
}

test "the list of collisions follows the keeper's moves, and runs to one" {
  tab = open_game()
  carry(tab, 5, "Beech Hill", "Elm Ridge")
  expect tab.texts(css(".collisions li"))
    == ["Alder Hollow 3 + 4 → 7 Year 7", "Elm Ridge 4 + 5 → 9 Year 21"]
  tab.click("Run to year 7, in Alder Hollow")
  wait(1s)
  expect year_of(tab) == 7
}

test "winding to a cycle changes the length of a turn, and dims the other cycles" {
  tab = open_game()
  tab.click("Wind to the 3s")
  wait(3s)

  // With 21 years to a turn, year 22 lies straight beyond year 1, where year 21 was.
  point_at_year(tab, 21)
  expect tab.texts(css(".foresight h2")) == ["Year 22 in 21 years"]
  tab.click("Wind to the 3s")
  pass_years(tab, 2)
  wait(3s)
  expect color_beside(tab, 3, 5.5, 0.0).a == 255
  tab.click("Wind to the 5s")
  wait(1s)
  expect color_beside(tab, 3, 5.5, 0.0).a < 128
}

test "turning back to before a cycle was bred unwinds the calendar from it" {
  tab = open_game()
  pass_years(tab, 3)
  tab.click("Plant a wood in Far Oaks")
  pass_years(tab, 3)
  tab.click("Wind to the 7s")
  tab.click("Undo")
  wait(3s)
  expect color_beside(tab, 3, 5.5, 0.0).a == 255
}

test "a year's bead is hollow until the year has come" {
  tab = open_game()
  pass_years(tab, 5)
  wait(2s)
  expect rgb(color_beside(tab, 7, -2.5, 0.0)) == (0x13, 0x1f, 0x21)
  pass_years(tab, 1)
  wait(2s)
  expect rgb(color_beside(tab, 7, -2.5, 0.0)) == (0x5e, 0xc8, 0xe5)
}

test "collisions that don't fit in the list are counted" {
  // Six are coming at this point in the long game.
  tab = open_saved(long_game_until(22))
  expect tab.count(css(".collisions li")) == 5 and tab.is_visible("And 1 more after those.")
}

test "a collision that lays no hybrids says so" {
  tab = open_saved(long_game_until(29))
  expect tab.texts(css(".collisions li"))[4] == "Far Oaks 11 + 12 no hybrids Year 153"
}

test "with no collision in sight, the list says how to make one" {
  tab = open_saved(Journal { year: 7 })
  expect tab.texts(css(".foresight p"))
    == ["None in sight. To make one, carry a twig to a grove that has another brood."]
}

test "once the game has ended, the list says that no more collisions will come" {
  tab = open_saved(long_game_until(1000))
  tab.click("See the calendar")
  expect tab.texts(css(".foresight p")) == ["There are no more to come."]
}

// Half the side of the frame round a year, which is 3 more than the room for its bead.
fn half_frame(year: Int) -> F64 { tau * (58.0 + 166.0 * F64(year - 1) / 119.0) / 40.0 + 3.0 }

fn has_diamond(tab: BrowserTab, year: Int) -> Bool {
  along = half_frame(year) * 0.707
  rgb(color_beside(tab, year, along - 3.0, along + 3.0)) == (0xf0, 0xc0, 0x68)
}

fn has_square(tab: BrowserTab, year: Int) -> Bool {
  rgb(color_beside(tab, year, 0.0, half_frame(year))) == (0xa5, 0xdd, 0x8a)
}

test "the spiral marks the two years of the plan that's followed, and the legend says how" {
  set_time_limit(2m)
  tab = open_game()
  follow(tab, 9)
  wait(400ms)
  expect has_diamond(tab, 3) and has_square(tab, 11)
  expect tab.texts(css(".legend li"))[3..]
    == ["your plan's carry, year 3", "its collision, year 11"]
  follow(tab, 11)
  wait(400ms)
  expect has_diamond(tab, 7) and has_square(tab, 21)
  expect not has_diamond(tab, 3) and not has_square(tab, 11)
  tab.click("Stop following")
  wait(400ms)
  expect not has_diamond(tab, 7) and not has_square(tab, 21) and tab.count(css(".legend li")) == 3
}

// Where a year is among all 1,000, at fifty to a turn.
fn far_place_of(year: Int) -> (F64, F64) {
  (radius, angle) = (58.0 + 166.0 * F64(year - 1) / 999.0, tau * F64(year) / 50.0)
  (240.0 + radius * angle.sin(), 240.0 - radius * angle.cos())
}

// Whether a line through that year's place crosses the pale ink of a label.
fn is_labeled(tab: BrowserTab, year: Int) -> Bool {
  (x, y) = far_place_of(year)
  for step in -8..=8 {
    color = color_in(tab, ".spiral", 480.0, x + F64(step), y)
    if color.a == 255 and min(color.r, color.b) > 150 and color.g > color.r { return true }
  }

  false
}

test "on All 1,000, a century's label moves aside for a bead" {
  set_time_limit(2m)
  tab = open_saved(long_game_until(1000))
  tab.click("See the calendar")
  wait(3s)
  expect is_labeled(tab, 800) and not is_labeled(tab, 900) and is_labeled(tab, 899)
  (x, y) = far_place_of(900)
  expect rgb(color_in(tab, ".spiral", 480.0, x, y)) == (0xff, 0x83, 0x47)
}

test "the legend says where to find a collision that's beyond the near years" {
  tab = open_saved(long_game_until(600))
  follow(tab, 6, place: 3)
  expect tab.texts(css(".legend li")).last() == "its collision, year 736 (see All 1,000)"
  tab.click("All 1,000")
  expect tab.texts(css(".legend li")).last() == "its collision, year 736"
}
