import test_tabs { BrowserTab, becomes_true, css, wait }
import ../rules/game { Journal }
import ../rules/long_game { entries_of }
import ./helpers { carry, open_game, open_saved, pass_years, twigs_in, year_of }

with test_tabs

const fives = "Twig of 5s in Beech Hill"

fn drag_fives_over(tab: BrowserTab, target: Str) {
  tab.hover(fives)
  tab.pointer_down()
  tab.point_at(css(target), 40.0, 20.0)
}

fn is_empty_handed(tab: BrowserTab) -> Bool { tab.count(css(".landing")) == 0 }

test "a twig is picked up, shows what each wood would make of it, and is hung in one" {
  tab = open_game()
  tab.click(fives)
  expect tab.has_text(css(".carrying"), "Carrying 40,000 eggs of the 5s from Beech Hill.")
  expect tab.count(css(".landing")) == 3

  // At home they last until year 126, and a fresh flock is one feast behind.
  expect tab.texts(css("#plot-2 .lasting")) == ["Lasts until year 131."]
  expect tab.texts(css("#plot-0 .doomed")) == ["Eaten up in year 21."]
  expect tab.texts(css("#plot-4 .meeting")) == ["Meets the 4s in year 21, making 9s."]
  expect tab.texts(css(".harm")) == ["Bad for the 3s.", "Bad for the 4s."]
  tab.click("Hang it in Chestnut Dell")
  expect twigs_in(tab, 1).is_empty() and twigs_in(tab, 2) == ["5 40k"]
  expect is_empty_handed(tab)
}

test "half of a twig can be dragged, and the rest stays put" {
  tab = open_game()
  tab.click(fives)
  tab.click("Half")
  expect tab.has_text(css(".carrying"), "Carrying 20,000 eggs")
  drag_fives_over(tab, "#plot-4")
  tab.pointer_up()
  expect twigs_in(tab, 1) == ["5 20k"] and twigs_in(tab, 4) == ["4 32k", "5 20k"]
  expect is_empty_handed(tab)
}

test "a twig that is dropped anywhere but in another wood goes back" {
  target = each("#plot-1", "#plot-3", "h1")
  tab = open_game()
  drag_fives_over(tab, target)
  expect not is_empty_handed(tab)
  tab.pointer_up()
  expect twigs_in(tab, 1) == ["5 40k"] and is_empty_handed(tab)
}

// The strip then lies over the first three woods, and the controls over the last three groves.
fn open_scrolled_on_a_phone() -> BrowserTab {
  tab = open_game()
  tab.resize(390, 700)
  tab.scroll_by(css("h1"), 0.0, 300.0)
  wait(500ms)
  tab
}

test "on a phone, a twig that is dropped on Put it back goes back" {
  tab = open_scrolled_on_a_phone()
  tab.finger_down("Twig of 3s in Alder Hollow", 10.0, 10.0)
  tab.finger_move(css("#plot-0"), 60.0, 300.0)
  tab.finger_move("Put it back", 40.0, 10.0)
  tab.finger_up()
  expect twigs_in(tab, 0) == ["3 20k"] and is_empty_handed(tab)
}

test "on a phone, a twig is hung in just the wood that shows where it's dropped" {
  set_time_limit(2m)
  tab = open_scrolled_on_a_phone()
  covers = [tab.bounding_box(css(".guide")), tab.bounding_box(css(".controls"))]

  // Between them, these two woods run from behind the strip to behind the controls.
  for site in [1, 4] {
    plot = tab.bounding_box(css("#plot-{site}"))
    for step in 0..10 {
      y = 20.0 + 73.0 * F64(step)
      if not (plot.y <= y < plot.y + plot.height) { continue }
      tab.finger_down("Twig of 3s in Alder Hollow", 10.0, 10.0)
      tab.finger_move(css("#plot-{site}"), 60.0, y - plot.y)
      tab.finger_up()
      shows = covers.all(cover => not (cover.y <= y < cover.y + cover.height))
      expect twigs_in(tab, site).has("3 20k") == shows
      expect twigs_in(tab, 0).has("3 20k") != shows and is_empty_handed(tab)
      tab.press("ctrl+z")

      // This lets the honor's toast go, which would be a third cover.
      if shows {
        expect becomes_true(20s, () => tab.count(css(".toast")) == 0)
      }
    }
  }
}

test "Escape calls off a drag" {
  tab = open_game()
  drag_fives_over(tab, "#plot-2")
  tab.press("escape")
  tab.point_at(css("#plot-2"), 60.0, 60.0)
  tab.pointer_up()
  expect twigs_in(tab, 1) == ["5 40k"] and is_empty_handed(tab)
}

test "an interrupted touch moves nothing" {
  tab = open_game()
  tab.finger_down(fives, 10.0, 10.0)
  tab.finger_move(css("#plot-2"), 60.0, 200.0)
  expect not is_empty_handed(tab)
  tab.cancel_touch()
  expect twigs_in(tab, 1) == ["5 40k"] and is_empty_handed(tab)
}

test "a twig can't be held into the next year" {
  tab = open_game()
  tab.click(fives)
  pass_years(tab, 1)
  expect is_empty_handed(tab) and twigs_in(tab, 1).is_empty()
}

test "a twig can be carried with the keyboard" {
  tab = open_game()
  tab.press_in(fives, "enter")
  tab.press_in("Hang it in Chestnut Dell", "enter")
  expect twigs_in(tab, 2) == ["5 40k"]
}

test "planting spends acorns, and a new wood takes twigs" {
  tab = open_game()
  tab.click("Plant a wood in Far Oaks")
  expect tab.texts(css(".acorns")) == ["1 acorn"]
  carry(tab, 5, "Beech Hill", "Far Oaks")
  expect twigs_in(tab, 5) == ["5 40k"]
}

test "each twig is picked up whole, and one that is too small can't be halved" {
  tab = open_game()
  for _ in 0..8 {
    tab.click(fives)
    expect tab.attribute("All", "aria-pressed") == "true"
    tab.click("Half")
    tab.click("Hang it in Chestnut Dell")
  }

  tab.click(fives)
  expect twigs_in(tab, 1) == ["5 157"] and tab.is_disabled("Half")
}

test "the woods tell a far end, a harmful meeting and a fallen wood apart" {
  tab = open_saved(Journal { year: 77, entries: entries_of("7:all:7:A:C") })
  tab.click("Twig of 7s in Chestnut Dell")
  expect tab.texts(css("#prospect-0 span")) == ["Lasts until year 133."]
  expect tab.texts(css("#prospect-1 span"))
    == ["Meets the 5s in year 91, making 2s and 12s.", "Eaten up in year 98.", "Bad for the 5s."]
  expect tab.texts(css("#prospect-4 span")) == ["Finds no twigs in year 91."]
}

test "twigs show while the years run slowly, but at a faster pace only once they stop" {
  pace = each("Slow", "Brisk")
  tab = open_saved(Journal { year: 2 })
  tab.click(pace)
  tab.click("Play")
  expect year_of(tab) == 3 and tab.is_visible("Pause")
  expect if pace == "Slow" { twigs_in(tab, 0) == ["4 40k"] } else { tab.count(css(".twig")) == 0 }
  tab.click("Pause")
  expect year_of(tab) == 3 and twigs_in(tab, 0) == ["4 40k"]
}

// After these moves, year 33 has twigs of all 18 cycles. test/twigs.py plays the same game.
const every_cycle_moves = """
  1:plant:D 1:plant:F 1:half:5:B:F 5:half:4:E:D 5:all:4:E:F 6:half:5:F:A 7:all:7:A:B 11:half:5:F:E
  11:half:5:E:C 14:half:7:B:C 14:all:7:B:E 14:all:7:C:D 14:half:7:E:C 14:half:7:C:F 14:half:7:F:C
  16:half:5:F:D 19:all:4:A:E 19:half:7:A:E 21:half:5:B:F 21:half:2:E:A 25:all:2:C:B 25:half:2:B:A
  29:half:4:D:C 29:half:4:F:B 30:half:3:D:F 30:half:3:D:C 30:half:3:D:B 30:all:3:B:E
  """

test "ten twigs in a grove give their counts, and eleven give only their cycles" {
  tab = open_saved(Journal { year: 33, entries: entries_of(every_cycle_moves) })
  for cycle in [19, 18] { carry(tab, cycle, "Elm Ridge", "Chestnut Dell") }
  ten = twigs_in(tab, 2)
  expect ten.size == 10 and ten.has("19 446") and ten.all(twig => twig.has(' '))
  carry(tab, 17, "Elm Ridge", "Chestnut Dell")
  expect twigs_in(tab, 2) == ten.map(twig => Text(twig.cut(' ').0)) + ["17"]
}
