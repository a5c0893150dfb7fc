// Wherever the page dates a cycle's eggs, that's compared with letting the years pass and watching.
import test_tabs { BrowserTab, css }
import ../rules/brood { Cycle, cycles_of }
import ../rules/game { Game }
import ../rules/helpers as games { Turn, play_turns, watch_for_eggs }
import ../words
import ./helpers { open_plans, open_saved }

with test_tabs

fn true_date(game: Game, cycle: Cycle) -> List<Text> {
  (year, site) = watch_for_eggs(game, cycle) else return []
  if year > game.year() + 140 { return [] }
  which = if game.history.any(past => past.eggs_of(cycle) > 0) { "next" } else { "first" }
  ["Their {which} eggs will be laid in {words.grove_name(site)} in year {year}."]
}

fn dates_in(tab: BrowserTab, part: Str) -> List<Text> {
  paragraphs = tab.texts(css("{part} p")).filter(text => text.contains("eggs will be laid"))
  paragraphs.map(text => Text(text.strip_prefix(warning) else text))
}

const warning = "If you do nothing, those in the forest won't lay again. "

test "eggs are laid just when and where the page says, and none of their cycle sooner" (
  turns: List<Turn>,
  other: Cycle,
) {
  set_time_limit(3m)
  game = play_turns(turns, _ => {})
  if game.is_over() { return }
  tab = open_saved(game.journal())
  living = cycles_of(game.forest.groves.flat_map(grove => grove.broods))
  for cycle in living + [other] {
    open_plans(tab, cycle)
    expect dates_in(tab, ".notebook") == true_date(game, cycle)
  }

  for date in dates_in(tab, ".guide") {
    expect [7, 11, 13, 17, 19].any(
      cycle => tab.has_text(css(".guide"), "chorus of {cycle}s.")
        and true_date(game, cycle) == [date]
    )
  }
}
