// What can be seen in the strip without scrolling it. test/strip.py tries its longest words.
import json
import test_tabs { BrowserTab, css, wait }
import ../rules/game { Entry, Journal }
import ./helpers {
  follow, headlines, hint, open_game, open_saved, pass_years, plant_far_oaks, warning,
}

with test_tabs

fn expect_urgent_news_in_view(tab: BrowserTab) {
  strip = tab.bounding_box(css(".guide"))
  for part in [
    css(".guide b", showing: "Time to carry"),
    css(".guide b", showing: "Last chance"),
    "Carry it",
  ] {
    box = tab.bounding_box(part)
    expect strip.y <= box.y and box.y + box.height <= strip.y + strip.height
    expect strip.x <= box.x and box.x + box.width <= strip.x + strip.width
  }
}

fn expect_valley_still_under_drag(tab: BrowserTab) {
  tab.hover("Twig of 3s in Alder Hollow")
  valley = tab.bounding_box(css(".valley"))
  tab.pointer_down()
  tab.point_at(css("#plot-0"), 20.0, 20.0)
  expect tab.is_visible("Put it back") and tab.bounding_box(css(".valley")) == valley
  tab.pointer_up()
}

test "a last chance comes next after the carry, and both are in view above a new hybrid" {
  set_time_limit(2m)
  is_touch = each(true, false)
  tab = open_game(is_touch: is_touch)
  tab.click("Twig of 4s in Elm Ridge")
  tab.click("Half")
  tab.click("Hang it in Alder Hollow")
  follow(tab, 11)
  pass_years(tab, 6)
  widths: List<Int> = if is_touch { [320, 768, 1133, 1180] } else { [1280] }
  for width in widths {
    tab.resize(width, 800)
    wait(200ms)
    expect_urgent_news_in_view(tab)
    expect_valley_still_under_drag(tab)
  }

  expect tab.texts(css(".guide b")) == [
    "Time to carry the 7s from Alder Hollow to Elm Ridge.",
    "Last chance for the 3s.",
    "Hybrid 7s are in the twigs.",
  ]
}

test "fresh news is in view even if the strip had been scrolled" {
  tab = open_game(is_touch: true)
  tab.resize(1133, 800)
  entries = [Entry { year: 1, deed: :carry(4, 0, 4, :half) }]
  tab.store(:local, "forest", json.encode(Journal { year: 7, entries }))
  follow(tab, 11)
  tab.scroll_by(css(".guide"), 0.0, 60.0)
  wait(500ms)
  expect tab.bounding_box("Carry it").y < tab.bounding_box(css(".guide")).y
  follow(tab, 12)
  expect tab.has_text(css(".guide"), "Time to carry the 7s from Alder Hollow to Beech Hill.")
  expect_urgent_news_in_view(tab)
}

test "the strip has room for the carry and a new hybrid" {
  tab = open_saved(Journal { year: 7 })
  follow(tab, 11)
  for width in [320, 390, 490, 700, 870, 1120] {
    tab.resize(width, 800)
    (strip, text) = (tab.bounding_box(css(".guide")), tab.bounding_box(css(".guide > div")))
    expect headlines(tab).size == 2 and text.y + text.height <= strip.y + strip.height
  }
}

test "the strip has room for the warning, three pairs of parents and its button" {
  entries = [
    plant_far_oaks,
    Entry { year: 1, deed: :carry(1, 0, 5, :half) },
    Entry { year: 7, deed: :carry(0, 4, 7, :half) },
    Entry { year: 7, deed: :carry(0, 1, 7, :all) },
  ]
  tab = open_saved(Journal { year: 24, entries })
  tab.resize(each(320, 360, 490, 700, 870, 1120), 800)
  expect hint(tab)
    == "{warning} Carry twigs so that the 2s and 5s, or the 4s and 11s, or the 5s and 12s come up together."
  (strip, text) = (tab.bounding_box(css(".guide")), tab.bounding_box(css(".guide > div")))
  expect text.y + text.height <= strip.y + strip.height and tab.is_visible("Find a plan")
}
