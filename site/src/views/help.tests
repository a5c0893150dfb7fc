import test_tabs { BrowserTab, css, wait }
import ../rules/game { Journal }
import ../state/commands
import ./helpers { open_game, open_saved, toggle_pause_for_news, year_of }

with test_tabs

test "the help stops the years, and keeps the shortcuts from reaching the forest" {
  tab = open_game()
  tab.click("Play")
  tab.click("How to play")
  tab.press("n")
  wait(2s)
  expect tab.is_visible("How to keep a forest") and year_of(tab) == 2
  tab.click("Back to the forest")
  expect tab.count(css("dialog")) == 0
}

test "each shortcut does what the help says" {
  tab = open_game()
  tab.click("Plant a wood in Far Oaks")
  tab.press("s")
  wait(1s)
  tab.press("n")
  expect year_of(tab) == 4
  tab.press("ctrl+z")
  expect year_of(tab) == 1
  tab.press("ctrl+shift+z")
  tab.press("p")
  expect year_of(tab) == 5 and tab.is_visible("Pause")
  tab.press("?")
  expect tab.is_visible("How to keep a forest")
  expect tab.has_text(css(".help"), "Page Up and Page Down go ten, and Home and End go to its ends")
}

// The last repeat comes after the half second in which news drops any press.
fn hold(tab: BrowserTab, key: Str) {
  tab.key_down(key)
  for _ in 0..7 { tab.key_repeat(key) }
  wait(600ms)
  tab.key_repeat(key)
  tab.key_up(key)
}

test "holding the key for the next swarm doesn't run past a last chance" {
  tab = open_saved(Journal { year: 16 })
  hold(tab, "s")
  wait(1s)
  expect year_of(tab) == 19 and tab.has_text(css(".guide"), "Last chance for the 3s.")
}

test "the key for Pause stops the years, however long it's held" {
  tab = open_game()
  tab.click("Play")
  hold(tab, "p")
  expect year_of(tab) == 2 and tab.is_visible("Play")
}

test "no shortcut that's held down takes the years past any kind of news" {
  set_time_limit(2m)

  // These years have a new hybrid, a last chance and a fallen wood. One key goes the other way.
  (news_year, earlier_swarm) = each((7, 5), (19, 17), (90, 86))
  letters = commands.all().filter(command => command.keys.size == 1 and command.id != :help)
  tab = open_saved(Journal { year: news_year - 1 })
  command = letters[each(0..letters.size)]
  hold(tab, command.keys)
  wait(1s)
  expect year_of(tab) == if command.id == :previous_swarm { earlier_swarm } else { news_year }
}

test "nor does Enter, held on a button that passes the years" {
  tab = open_saved(Journal { year: 18 })
  tab.focus(each("Play", "Next year", "Next swarm"))
  hold(tab, "enter")
  wait(1s)
  expect year_of(tab) == 19
}

test "a held key goes on from a new press, and through the news if the keeper would rather" {
  tab = open_saved(Journal { year: 7 })
  hold(tab, "n")
  expect year_of(tab) == 16
  toggle_pause_for_news(tab)
  hold(tab, "n")
  expect year_of(tab) == 25
}

test "the help gives Previous swarm and its key" {
  tab = open_game()
  tab.click("How to play")
  topics = tab.texts(css(".topics p"))
  expect topics.any(text => text.starts_with("Previous swarm, the button beside Undo or the key B"))
  tab.click("Keyboard shortcuts")
  expect tab.texts(css(".help dl"))[0].contains("Previous swarm B")
}

test "the help explains plans, and following one" {
  tab = open_game()
  tab.click("How to play")
  expect tab.has_text(css(".help"), "one carry of a whole twig, this year or in the next 19")
  expect tab.has_text(css(".help"), "The years stop when it's time")
}
