import extra/undo { History }
import widgets/dialog
import widgets/toasts
import widgets/tooltips
import ./rules/game { Journal }
import ./state/commands
import ./state/keeper
import ./views/calendar { Calendar }
import ./views/ending { Ending }
import ./views/foresight { Foresight }
import ./views/guide { Guide }
import ./views/help { Help }
import ./views/masthead { Masthead }
import ./views/notebook { Notebook }
import ./views/valley { Valley }

// No button or key starts a new forest until the keeper has said yes.
claim before keeper.start_over() { dialog.confirm returned true }

// Turning back drops no move unless the keeper has said yes to that year and that many moves, or
// to a new forest. They're counted as the journal is cut, whatever has happened since the question.
claim before Journal.turned_back_to(journal, year) {
  moves_lost(journal, year) == 0
    or any dialog.confirm(title, detail) returned true { warns_of(journal, year, title, detail) }
}

spec fn moves_lost(journal: Journal, year: Int) -> Int {
  journal.entries.count(entry => entry.year >= year)
}

spec fn warns_of(journal: Journal, year: Int, title: Str, detail: Str) -> Bool {
  moves = moves_lost(journal, year).with_noun("move")
  (title == "Turn back to year {year}?" and detail.starts_with("This drops {moves}."))
    or (title == "Start a new forest?" and year == 1)
}

// A question that offers Undo names both of the things that take it away.
claim before dialog.confirm(_, detail) {
  not detail.contains("Undo")
    or detail.ends_with("until you leave the page or play in another window.")
}

// No journal is turned back until that very journal has been kept for Undo.
claim before Journal.turned_back_to(journal, _) {
  History<Journal>.record(before: journal) returned _
}

view Page() {
  <main class="dark" on.keydown={commands.press(event)}>
    <Masthead/>
    <div class="forest-side">
      <Guide/>
      <Valley/>
      <Notebook/>
    </div>
    <div class="calendar-side">
      <Calendar/>
      <Foresight/>
    </div>
    if keeper.game.is_over() { <Ending/> }
    if commands.shows_help { <Help/> }
    <toasts.ToastList/>
    <dialog.ConfirmDialog/>
    <tooltips.Tooltips/>
  </main>
}
