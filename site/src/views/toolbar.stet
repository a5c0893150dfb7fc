// The controls that don't let the years pass.
import icons { Icon }
import widgets/menus
import ../state/commands
import ../state/keeper
import ../state/pausing
import ../state/turning_back
import ../state/undoing
import ./song { SoundButton }

pub view Toolbar() {
  <div class="toolbar">
    <button
      class="ghost icon"
      aria-label="Previous swarm"
      data-tip="Previous swarm (B)"
      disabled={keeper.game.previous_swarm() is none}
      on.click={turning_back.ask_for_previous_swarm()}
    >
      <Icon name={icons.skip_back}/>
    </button>
    <button
      class="ghost icon"
      aria-label="Undo"
      data-tip="Undo your last move"
      disabled={not undoing.can_undo}
      on.click={keeper.undo()}
    >
      <Icon name={icons.undo_2}/>
    </button>
    <button
      class="ghost icon"
      aria-label="Redo"
      data-tip="Redo"
      disabled={not undoing.can_redo}
      on.click={keeper.redo()}
    >
      <Icon name={icons.redo_2}/>
    </button>
    <button
      class="ghost icon"
      aria-label="How to play"
      data-tip="How to play"
      on.click={commands.open_help()}
    >
      <Icon name={icons.circle_question_mark}/>
    </button>
    <SoundButton/>
    <menus.Menu class="ghost icon" aria-label="More">
      view label() { <Icon name={icons.ellipsis}/> }
      <menus.CheckboxItem checked={pausing.is_on} on.click={pausing.toggle()}>
        "Pause for news"
      </menus.CheckboxItem>
      <menus.MenuItem on.click={turning_back.ask_to_start_over()}>
        "Start a new forest"
      </menus.MenuItem>
    </menus.Menu>
  </div>
}
