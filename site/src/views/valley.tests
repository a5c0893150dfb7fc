import test_tabs { BrowserTab, css, wait }
import ../rules/game { Entry, Journal }
import ../rules/long_game { long_game_until }
import ./helpers { color_in, open_game, open_saved, pass_years, plant_far_oaks, rgb }

with test_tabs

test "trees stand in a wood, and not in a clearing" {
  tab = open_game()
  crown = color_in(tab, ".scenery", 960.0, 76.0, 210.0)
  sunset = color_in(tab, ".scenery", 960.0, 556.0, 210.0)
  expect crown.g > crown.r and sunset.r > sunset.g
}

// Whether the blue of the 4s is this far down in their lane of Alder Hollow.
fn is_blue_at(tab: BrowserTab, depth: F64) -> Bool {
  rgb(color_in(tab, ".wildlife", 960.0, 80.0, 330.0 + depth)) == (0x5e, 0xc8, 0xe5)
}

test "a brood is drawn in its color, and climbs as its year comes nearer" {
  // These are a nymph's tail when it has two years to go, and its head when it has one.
  (deep, shallow) = (49.0, 14.0)
  tab = open_game()
  wait(1s)
  expect is_blue_at(tab, deep) and not is_blue_at(tab, shallow)
  pass_years(tab, 1)
  wait(1s)
  expect is_blue_at(tab, shallow) and not is_blue_at(tab, deep)
}

// Whether anything in the yellow of the 5s is flying over this grove. Two rows of points are enough
// to cross some of a full swarm.
fn has_fives_aloft(tab: BrowserTab, site: Int) -> Bool {
  scale = tab.bounding_box(css(".wildlife")).width / 960.0
  for y in [170.0, 200.0] {
    for x in 20..140 by 3 {
      color = tab.color_at(css(".wildlife"), F64(site * 160 + x) * scale, y * scale)
      if color.a > 0 and color.r > 230 and color.g > 190 and color.b < 110 { return true }
    }
  }

  false
}

test "a swarm flies over its own grove, and only in its own year" {
  tab = open_game()
  wait(3s)
  expect has_fives_aloft(tab, 1) and not has_fives_aloft(tab, 2)
  pass_years(tab, 1)
  wait(3s)
  expect not has_fives_aloft(tab, 1)
}

test "an old wood counts down, falls, and can be replanted" {
  plantings = [Entry { year: 1, deed: :plant(3) }, plant_far_oaks]
  tab = open_saved(Journal { year: 89, entries: plantings })
  expect tab.texts(css(".falling")) == ["falls in 1 year"]
  pass_years(tab, 1)
  expect tab.has_text(css(".guide"), "The wood at Elm Ridge has fallen.")
  tab.click("Plant a wood in Elm Ridge")
  expect tab.texts(css(".acorns")) == ["1 acorn"] and tab.count(css(".falling")) == 0
}

test "a clearing says when there will be an acorn for it" {
  // Two woods fell in year 221, and this keeper's only acorn went to the other.
  tab = open_saved(long_game_until(222))
  expect tab.texts(css("#plot-3 .plant")) == ["Acorn due in year 240"]
}

test "for someone who wants less motion, a brood goes straight to its place" {
  tab = open_game()
  tab.set_reduced_motion(true)
  tab.reload()
  tab.set_frame_rate(60)
  wait(100ms)
  pass_years(tab, 1)
  wait(35ms)
  expect is_blue_at(tab, 14.0) and not is_blue_at(tab, 49.0)
}
