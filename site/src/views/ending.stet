// What the keeper is told after the thousandth year, or when the last cicada is gone.
import widgets/dialog
import ../rules/game { last_year }
import ../rules/news
import ../state/almanac
import ../state/keeper
import ../state/turning_back
import ../words
import ./badge { Badges }

pub fn verdict() -> Text {
  if keeper.game.forest.is_silent() {
    "The forest fell silent in year {keeper.game.year()}"
  } else {
    "{last_year.with_commas()} summers, and still singing"
  }
}

// It's drawn afresh each time that a game ends, so it opens again after the calendar is turned
// back.
pub view Ending() {
  var is_open = true

  fn show_calendar() {
    almanac.choose_reach(:whole)
    @is_open = false
  }

  if @is_open {
    <dialog.Dialog class="ending" aria-label="The end" on.close={@is_open = false}>
      <h2>{verdict()}</h2>
      if keeper.living.is_empty() {
        <p>"No brood is left underground, and the birds will wait for nothing."</p>
      } else {
        <p class="heirs"><Badges cycles={keeper.living} joined_by=" "/></p>
        <p>"The {words.listed(keeper.living)} sleep on under the roots, counting the years."</p>
      }
      <Totals/>
      <footer>
        <button autofocus on.click={show_calendar()}>"See the calendar"</button>
        <SecondChance/>
      </footer>
    </dialog.Dialog>
  }
}

view Totals() {
  <dl class="stats">
    <div>
      <dt>"Swarms"</dt><dd>{keeper.ledger.sum(lineage => lineage.swarms).with_commas()}</dd>
    </div>
    <div><dt>"Cycles seen"</dt><dd>"{keeper.ledger.size}"</dd></div>
    <div><dt>"Honors"</dt><dd>"{keeper.earned.size} of {keeper.standings.size}"</dd></div>
  </dl>
}

pub view SecondChance() {
  if keeper.game.forest.is_silent() and news.year_to_try_again(keeper.game) is some(year) {
    <button class="primary" on.click={await turning_back.ask_to_turn_back(:year(year))}>
      "Turn back to year {year}"
    </button>
  }
  <button on.click={turning_back.ask_to_start_over()}>"New forest"</button>
}
