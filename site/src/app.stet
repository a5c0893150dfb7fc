import widgets/dialog
import widgets/toasts
import widgets/tooltips
import ./state/commands
import ./state/keeper
import ./views/calendar { Calendar }
import ./views/ending { Ending }
import ./views/foresight { Foresight }
import ./views/guide { Guide }
import ./views/help { Help }
import ./views/masthead { Masthead }
import ./views/notebook { Notebook }
import ./views/valley { Valley }

// No button or key starts a new forest until the keeper has said yes.
claim before keeper.start_over() { dialog.confirm returned true }

view Page() {
  <main class="dark" on.keydown={commands.press(event)}>
    <Masthead/>
    <div class="forest-side">
      <Guide/>
      <Valley/>
      <Notebook/>
    </div>
    <div class="calendar-side">
      <Calendar/>
      <Foresight/>
    </div>
    if keeper.game.is_over() { <Ending/> }
    if commands.shows_help { <Help/> }
    <toasts.ToastList/>
    <dialog.ConfirmDialog/>
    <tooltips.Tooltips/>
  </main>
}
