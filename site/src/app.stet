import widgets/dialog
import widgets/toasts
import widgets/tooltips
import ./state/hand
import ./state/keeper
import ./views/calendar { Calendar }
import ./views/ending { Ending }
import ./views/foresight { Foresight }
import ./views/guide { Guide }
import ./views/masthead { Masthead }
import ./views/notebook { Notebook }
import ./views/valley { Valley }

view Page() {
  <main class="dark" on.keydown.escape={hand.put_back()}>
    <Masthead/>
    <div class="forest-side">
      <Guide/>
      <Valley/>
      <Notebook/>
    </div>
    <div class="calendar-side">
      <Calendar/>
      <Foresight/>
    </div>
    if keeper.game.is_over() { <Ending/> }
    <toasts.ToastList/>
    <dialog.ConfirmDialog/>
    <tooltips.Tooltips/>
  </main>
}
