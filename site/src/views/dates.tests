// Wherever the page dates a cycle's eggs, that's compared with letting the years pass and watching.
import random
import test_tabs { BrowserTab, css }
import ../rules/brood { Cycle, cycles_of }
import ../rules/forest { Site }
import ../rules/game { Game }
import ../rules/helpers as games { Turn, play_turns, watch_for_eggs }
import ../words
import ./helpers { open_plans, open_saved, warning }

with test_tabs

fn true_date(game: Game, cycle: Cycle) -> List<Text> {
  (year, site) = watch_for_eggs(game, cycle) else return []
  if year > game.year() + 140 { return [] }
  which = if game.history.any(past => past.eggs_of(cycle) > 0) { "next" } else { "first" }
  ["Their {which} eggs will be laid in {words.grove_name(site)} in year {year}."]
}

fn dates_in(tab: BrowserTab, part: Str) -> List<Text> {
  paragraphs = tab.texts(css("{part} p")).filter(text => text.contains("eggs will be laid"))
  paragraphs.map(text => Text(text.strip_prefix("{warning} ") else text))
}

// A page is slow to open, so there are only a few games. The rule is proved for all of them.
test "eggs are laid just when and where the page says, and none of their cycle sooner" {
  set_time_limit(2m)
  seed = each(0..20)
  var dice = random.new(seed)
  turns = List.filled_by(seed, _ => Turn {
    years: u8(dice.below(8)),
    twig: u8(dice.below(256)),
    to: Site(dice.below(6)),
    share: if dice.below(2) == 0 { :all } else { :half },
  })

  (game, other) = (play_turns(turns, _ => {}), Cycle(2 + dice.below(18)))
  tab = open_saved(game.journal())
  if game.is_over() { tab.click("See the calendar") }
  living = cycles_of(game.forest.groves.flat_map(grove => grove.broods))
  for cycle in living + [other] {
    open_plans(tab, cycle)
    expect dates_in(tab, ".notebook") == true_date(game, cycle)
  }

  for date in dates_in(tab, ".guide") {
    expect [7, 11, 13, 17, 19].any(
      cycle => tab.has_text(css(".guide"), "chorus of {cycle}s.")
        and true_date(game, cycle) == [date]
    )
  }
}
