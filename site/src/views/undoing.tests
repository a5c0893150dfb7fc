// Undo and Redo are compared with two plain lists of games, through drawn runs of play.
import json
import random
import test_tabs { BrowserTab, css, wait }
import ../rules/game { Journal }
import ./helpers { open_saved, pass_years, toggle_pause_for_news }

with test_tabs

type Step = pass_years(key: Text) | move | undo | redo

const steps: List<Step> = [
  :pass_years("n"), :pass_years("s"), :pass_years("p"), :move, :move, :move, :undo, :undo, :undo,
  :redo, :redo,
]

fn saved_in(tab: BrowserTab) -> Journal {
  json.decode<Journal>(tab.stored(:local, "forest") else panic("nothing is saved"))
}

fn take_step(tab: BrowserTab, step: Step) {
  match step {
    :pass_years(key) => {
      tab.press(key)
      wait(200ms)
      if tab.is_visible("Pause") { tab.press("p") }
    }
    :move if tab.is_visible("Plant a wood in Far Oaks") => tab.click("Plant a wood in Far Oaks")
    :move => {
      tab.press("b")
      if tab.count(css("dialog")) > 0 { tab.click("Turn back") }
    }
    :undo => tab.press("ctrl+z")
    :redo => tab.press("ctrl+shift+z")
  }
}

test "Undo has every step, and Redo just those undone since the last year or move" {
  set_time_limit(2m)
  var dice = random.new(each(0..8))
  tab = open_saved(Journal { year: 30 })
  toggle_pause_for_news(tab)
  var done = List<Journal>(), undone = List<Journal>()
  for _ in 0..30 {
    (before, step) = (saved_in(tab), steps[dice.below(steps.size)])
    take_step(tab, step)
    match step {
      :pass_years(_) => {
        expect saved_in(tab).year > before.year
        undone.clear()
      }
      :move => {
        done.push(before)
        undone.clear()
      }
      :undo => {
        if not done.is_empty() { undone.push(before) }
        expect saved_in(tab) == (done.pop() else before)
      }
      :redo => {
        if not undone.is_empty() { done.push(before) }
        expect saved_in(tab) == (undone.pop() else before)
      }
    }

    expect tab.is_disabled("Undo") == done.is_empty()
    expect tab.is_disabled("Redo") == undone.is_empty()
  }
}
