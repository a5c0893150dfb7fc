import test_tabs { css, wait }
import ./rules/long_game { long_game_until }
import ./views/helpers { carry, open_game, open_saved, twigs_in }

with test_tabs

test "a busy forest fits every screen" {
  tab = open_saved(long_game_until(45))
  tab.resize(each(360, 700, 1120), 800)
  expect not tab.overflows_horizontally(css("html"))
  controls = tab.bounding_box("Next swarm")
  expect controls.x + controls.width <= tab.bounding_box(css("html")).width
  expect tab.bounding_box("Play").x >= 0.0
}

test "on a phone, a twig can be carried from one half of the valley to the other" {
  tab = open_game()
  tab.resize(390, 800)
  wait(200ms)
  expect tab.count(css(".stretch")) == 2
  carry(tab, 5, "Beech Hill", "Elm Ridge")
  expect twigs_in(tab, 4) == ["4 32k", "5 40k"]
}

test "nothing that is pressed at random breaks the page" {
  set_time_limit(3m)
  tab = open_saved(long_game_until(each(1, 45)))
  tab.run_random_steps(60)
  expect tab.is_visible("Keeper of the Long Broods")
}
