// The title, the year, and the controls for time.
import icons { Icon }
import ../rules/game { last_year }
import ../state/clock { Pace }
import ../state/keeper
import ./toolbar { Toolbar }

pub view Masthead() {
  live is_over = keeper.game.is_over()

  <header>
    <h1>"Keeper of the Long Broods"</h1>
    <p class="year">
      "Year " <b>"{keeper.game.year()}"</b> <small>" of {last_year.with_commas()}"</small>
    </p>
    <p class="acorns">
      <Icon name={icons.nut}/>
      {keeper.game.forest.acorns.with_noun("acorn", "acorns")}
    </p>
    <div class="controls">
      <button class="primary play" disabled={@is_over} on.click={clock.toggle()}>
        if clock.is_running {
          <Icon name={icons.pause}/>
          "Pause"
        } else {
          <Icon name={icons.play}/>
          "Play"
        }
      </button>
      <div class="segmented" role="group" aria-label="Pace">
        for pace in Pace.all {
          <button aria-pressed={clock.pace == pace} on.click={clock.choose_pace(pace)}>
            {pace.label}
          </button>
        }
      </div>
      <button disabled={@is_over} on.click={clock.step()}>"Next year"</button>
      <button disabled={@is_over} on.click={clock.hurry_to_next_emergence()}>"Next swarm"</button>
    </div>
    <Toolbar/>
  </header>
}
