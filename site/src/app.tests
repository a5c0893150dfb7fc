import test_tabs { css, wait }
import ./rules/game { Entry }
import ./rules/long_game { long_game_until }
import ./views/helpers { carry, headlines, open_game, open_saved, twigs_in, year_of }

with test_tabs

test "the first game in README.md goes just as it's shown" {
  set_time_limit(2m)
  tab = open_game()
  tab.click("Play")
  wait(6s)
  expect year_of(tab) == 7 and headlines(tab) == ["Hybrid 7s are in the twigs."]
  expect tab.texts(css(".waiting li")).has("7 10,000 eggs. Eaten up in year 14. Year 14")
  tab.click(css(".twig", text: "7 10k"))
  expect tab.texts(css("#prospect-2 span")) == ["Lasts past year 147."]
  tab.click("Hang it in Chestnut Dell")
  expect tab.has_text(css(".toast"), "Foster parent")
  tab.click("Play")
  wait(10s)
  expect year_of(tab) == 19 and headlines(tab) == ["Last chance for the 3s."]
  tab.click(css(".waiting button", text: "Year 21"))
  wait(1s)
  expect year_of(tab) == 21
    and tab.texts(css(".toast")).any(notice => notice.contains("A new song"))
}

test "a busy forest fits every screen" {
  tab = open_saved(long_game_until(45))
  tab.resize(each(360, 700, 1120), 800)
  expect not tab.overflows_horizontally(css("html"))
  controls = tab.bounding_box("Next swarm")
  expect controls.x + controls.width <= tab.bounding_box(css("html")).width
  expect tab.bounding_box("Play").x >= 0.0
}

test "at 320 px, every button of the bottom bar shows whole" {
  tab = open_game(is_touch: each(false, true))
  tab.resize(320, 600)
  for _ in ["Play", "Pause"] {
    buttons = tab.bounding_boxes(css(".controls button"))
    expect buttons.size == 6 and buttons.all(box => box.x >= 0.0 and box.x + box.width <= 320.0)
    expect not tab.overflows_horizontally(css(".play"))
    expect not tab.overflows_horizontally("Next swarm")
    tab.click(css(".play"))
  }
}

test "at 320 px on a touch screen, Previous swarm can be pressed, and its neighbors show whole" {
  tab = open_game(is_touch: true)
  tab.resize(320, 600)
  wait(200ms)
  for _ in 0..3 { tab.tap("Next year") }
  buttons = tab.bounding_boxes(css(".toolbar button.icon, .controls button"))
  expect buttons.size == 12 and buttons.all(box => box.x >= 0.0 and box.x + box.width <= 320.0)
  expect buttons.all(box => buttons.count(other => other.overlaps(box)) == 1)
  tab.tap("Previous swarm")
  expect year_of(tab) == 3
}

test "on a touch screen, Plant a wood lies within even the narrowest groves" {
  tab = open_game(is_touch: true)
  for width in [320, 360, 641, 1101] {
    tab.resize(width, 800)
    wait(200ms)
    for (site, name) in [(3, "Dogwood Bend"), (5, "Far Oaks")] {
      (grove, button) =
        (tab.bounding_box(css("#plot-{site}")), tab.bounding_box("Plant a wood in {name}"))
      expect grove.x <= button.x and button.x + button.width <= grove.x + grove.width
      expect not tab.overflows_horizontally("Plant a wood in {name}")
    }
  }
}

test "eight twigs leave their wood's name and birds clear, in the narrowest groves" {
  // They're laid in Elm Ridge, but Dogwood Bend's name takes two lines.
  var journal = long_game_until(45)
  for cycle in 2..=16 by 2 {
    journal.entries.push(Entry { year: 45, deed: :carry(4, 3, cycle, :all) })
  }

  tab = open_saved(journal)
  for width in [320, 360, 400, 641, 800] {
    tab.resize(width, 800)
    wait(200ms)
    twigs = tab.bounding_boxes(css("#plot-3 .twig"))
    labels = tab.bounding_boxes(css("#plot-3 .heading > span"))
    expect twigs.size == 8 and twigs.all(twig => labels.all(label => not twig.overlaps(label)))
  }
}

test "on a phone, a twig can be carried from one half of the valley to the other" {
  tab = open_game()
  tab.resize(390, 800)
  wait(200ms)
  expect tab.count(css(".stretch")) == 2
  carry(tab, 5, "Beech Hill", "Elm Ridge")
  expect twigs_in(tab, 4) == ["4 32k", "5 40k"]
}

test "nothing that is pressed at random breaks the page" {
  set_time_limit(3m)
  tab = open_saved(long_game_until(each(1, 45)))
  tab.run_random_steps(60)
  expect tab.is_visible("Keeper of the Long Broods")
}
