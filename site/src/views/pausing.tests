// When the years stop by themselves, and stay stopped.
import json
import test_tabs { BrowserTab, becomes_true, css, role, wait }
import ../rules/game { Entry, Journal }
import ../rules/long_game { long_game_until }
import ../state/commands
import ./helpers {
  carry, expect_game, open_game, open_saved, pass_years, toggle_pause_for_news, year_of,
}

with test_tabs

test "the years stop for news, even at the swiftest pace" {
  tab = open_game()
  tab.click("Swift")
  tab.click("Play")
  wait(2s)
  expect year_of(tab) == 7 and tab.is_visible("Play")
  expect tab.has_text(role(:status), "Hybrid 7s are in the twigs.")
}

test "the years run through the news if the keeper would rather" {
  tab = open_game()
  toggle_pause_for_news(tab)
  tab.click("Swift")
  tab.click("Play")
  wait(1s)
  expect year_of(tab) > 7
}

test "a press that was meant for Pause doesn't run past the news" {
  tab = open_game()
  tab.click("Swift")
  tab.click("Play")
  expect becomes_true(2s, () => year_of(tab) == 7)
  wait(200ms)
  tab.click(css(".play"))
  wait(2s)
  expect year_of(tab) == 7 and tab.is_visible("Play")
  tab.click("Play")
  wait(2s)
  expect year_of(tab) == 19 and tab.has_text(css(".guide"), "Last chance for the 3s.")
}

test "a double click on Next year passes two years, unless the first has news" {
  tab = open_game()
  pass_years(tab, 1)
  tab.double_click("Next year")
  expect year_of(tab) == 4
  pass_years(tab, 2)
  tab.double_click("Next year")
  expect year_of(tab) == 7
}

// Every way to ask for another year.
type Press = button(Text) | shortcut(Text) | enter_on_play | run_to_chosen_year

fn every_press() -> List<Press> {
  [
    :button(css(".play")),
    :button("Next year"),
    :button("Next swarm"),
    :button(css(".collisions li:first-child button")),
    :button(css(".waiting li:first-child button")),
    :shortcut("p"),
    :shortcut("n"),
    :shortcut("s"),
    :enter_on_play,
    :run_to_chosen_year,
  ]
}

fn make(tab: BrowserTab, press: Press) {
  match press {
    :button(target) => tab.click(target)
    :shortcut(key) => tab.press(key)
    :enter_on_play => tab.press_in(css(".play"), "enter")
    :run_to_chosen_year => {
      for _ in 0..2 { tab.press_in(css(".spiral"), "right") }
      tab.click("Run to it")
    }
  }
}

test "however the years come to any kind of news, no press passes it for half a second" {
  set_time_limit(2m)

  // In the long game, these years have a new hybrid, a last chance and a fallen wood.
  (news_year, arrival) = each((11, "n"), (13, "p"), (90, "s"))
  tab = open_saved(Journal { ..long_game_until(news_year), year: news_year - 1 })
  tab.press(arrival)
  wait(490ms)
  for press in every_press() {
    make(tab, press)
    expect year_of(tab) == news_year and tab.is_visible("Play")
  }

  // Those presses haven't made the wait longer, and none is carried out after it.
  wait(10ms)
  tab.click("Next year")
  wait(1s)
  expect year_of(tab) == news_year + 1
}

test "nor does a press in another window" {
  first = open_saved(Journal { year: 6 })
  second = open_game()
  first.click("Next year")

  // The second may have heard of year 7 by now, or may catch up at its first press.
  wait(each(0ms, 200ms))
  second.double_click("Next year")
  wait(1s)
  expect year_of(first) == 7 and year_of(second) == 7
  second.click("Next year")
  expect year_of(second) == 8
}

test "there's no wait while Pause for news is off, but there is as soon as it's on" {
  tab = open_saved(Journal { year: 6 })
  toggle_pause_for_news(tab)
  tab.double_click("Next year")
  expect year_of(tab) == 8
  pass_years(tab, 11)
  toggle_pause_for_news(tab)
  tab.click("Next year")
  expect year_of(tab) == 19
}

test "the 7s can be carried as soon as they're laid, and the years go on at once" {
  tab = open_saved(Journal { year: 6 })
  tab.click("Next year")
  carry(tab, 7, "Alder Hollow", "Chestnut Dell")
  tab.click("Next year")
  tab.click("Look at Chestnut Dell")
  expect year_of(tab) == 8 and tab.is_visible("Run to year 14, for the 7s")
}

// Each of these leaves the game in year 7, with its news.
type Change = plant | undo_and_redo | turn_back | reload | move_in_another_tab

test "a change to the game, or a reload, ends the wait" {
  set_time_limit(2m)
  change = Change.all[each(0..Change.all.size)]
  tab = open_saved(Journal { year: 6 })
  tab.click("Plant a wood in Far Oaks")
  tab.click("Next year")
  match change {
    :plant => tab.click("Plant a wood in Dogwood Bend")
    :undo_and_redo => {
      tab.click("Undo")
      tab.click("Redo")
    }
    :turn_back => {
      toggle_pause_for_news(tab)
      tab.click("Next year")
      toggle_pause_for_news(tab)
      tab.press_in(css(".spiral"), "left")
      tab.click("Turn back to it")
    }
    :reload => tab.reload()
    :move_in_another_tab => {
      entries = [Entry { year: 6, deed: :plant(5) }, Entry { year: 7, deed: :plant(3) }]
      tab.store(:local, "forest", json.encode(Journal { year: 7, entries }))
    }
  }

  expect year_of(tab) == 7 and tab.has_text(css(".guide"), "Hybrid 7s are in the twigs.")
  tab.click("Next year")
  expect year_of(tab) == 8
}

test "nothing else ends the wait, and a press that's dropped leaves all as it was" {
  tab = open_saved(Journal { year: 6 })
  tab.click("Next year")

  // There's nothing to undo, and a clearing refuses the twig.
  tab.press("ctrl+z")
  tab.drag("Twig of 7s in Alder Hollow", css("#plot-3"))
  tab.click("Twig of 7s in Alder Hollow")
  tab.press_in(css(".spiral"), "right")
  tab.click("Run to it")
  tab.click("Next year")
  expect year_of(tab) == 7 and tab.is_visible("Put it back") and tab.is_visible("Run to it")
}

// The last repeat comes after the half second in which news drops any press.
fn hold(tab: BrowserTab, key: Str) {
  tab.key_down(key)
  for _ in 0..7 { tab.key_repeat(key) }
  wait(600ms)
  tab.key_repeat(key)
  tab.key_up(key)
}

test "holding the key for the next swarm doesn't run past a last chance" {
  tab = open_saved(Journal { year: 16 })
  hold(tab, "s")
  wait(1s)
  expect year_of(tab) == 19 and tab.has_text(css(".guide"), "Last chance for the 3s.")
}

test "the key for Pause stops the years, however long it's held" {
  tab = open_game()
  tab.click("Play")
  hold(tab, "p")
  expect year_of(tab) == 2 and tab.is_visible("Play")
}

test "no shortcut that's held down takes the years past any kind of news" {
  set_time_limit(2m)

  // These years have a new hybrid, a last chance and a fallen wood. One key goes the other way.
  (news_year, earlier_swarm) = each((7, 5), (19, 17), (90, 86))
  letters = commands.all().filter(command => command.keys.size == 1 and command.id != :help)
  tab = open_saved(Journal { year: news_year - 1 })
  command = letters[each(0..letters.size)]
  hold(tab, command.keys)
  wait(1s)
  expect year_of(tab) == if command.id == :previous_swarm { earlier_swarm } else { news_year }
}

test "nor does Enter, held on a button that passes the years" {
  tab = open_saved(Journal { year: 18 })
  tab.focus(each("Play", "Next year", "Next swarm"))
  hold(tab, "enter")
  wait(1s)
  expect year_of(tab) == 19
}

test "a held key goes on from a new press, and through the news if the keeper would rather" {
  tab = open_saved(Journal { year: 7 })
  hold(tab, "n")
  expect year_of(tab) == 16
  toggle_pause_for_news(tab)
  hold(tab, "n")
  expect year_of(tab) == 25
}

// A test's window loses the focus only by being hidden. It's shown again so that it gets frames, as
// one beside another does, and that gives it the focus back.
fn lose_focus(tab: BrowserTab) {
  tab.hide()
  tab.show()
}

test "the years stop when their window loses the focus, and wait for a press" {
  tab = open_game()
  tab.click("Play")
  expect becomes_true(2s, () => year_of(tab) == 3)
  lose_focus(tab)
  wait(5s)
  expect year_of(tab) == 3 and tab.is_visible("Play")

  // Moving the focus inside the page doesn't stop them.
  tab.click("Play")
  tab.focus(css(".spiral"))
  expect year_of(tab) == 4 and tab.is_visible("Pause")
  lose_focus(tab)
  expect tab.is_visible("Play")
}

test "however its years were set running, a window that's left saves nothing more" {
  set_time_limit(3m)

  // The next swarm, collision and news are all years away.
  start = long_game_until(73)
  tab = open_saved(start)
  tab.click("Swift")
  for press in every_press() {
    tab.store(:local, "forest", json.encode(start))
    make(tab, press)
    lose_focus(tab)
    wait(600ms)
    expect_game(tab, 74, start.entries)
    expect tab.is_visible("Play")
  }
}

test "the forest waits while its tab is hidden" {
  tab = open_game()
  tab.click("Play")
  tab.hide()
  wait(1m)
  tab.show()
  expect year_of(tab) == 2
}

test "picking up a twig stops the years" {
  tab = open_game()
  pass_years(tab, 1)
  tab.click("Play")
  tab.click("Twig of 4s in Alder Hollow")
  wait(2s)
  expect year_of(tab) == 3 and tab.is_visible("Put it back")
}

test "a twig that is pressed doesn't hatch under the pointer" {
  tab = open_game()
  pass_years(tab, 1)
  tab.click("Play")
  tab.hover("Twig of 4s in Alder Hollow")
  tab.pointer_down()
  wait(2s)
  tab.pointer_up()
  expect year_of(tab) == 3 and tab.is_visible("Put it back")
}
