import ./state/hand
import ./state/keeper
import ./views/carrying { Carrying }
import ./views/valley { Valley }

view Page() {
  <main class="dark" on.keydown.escape={hand.put_back()}>
    <header class="masthead">
      <h1>"Keeper of the Long Broods"</h1>
      <p class="year">"Year {keeper.game.year()}"</p>
      <p class="acorns">{keeper.game.forest.acorns.with_noun("acorn", "acorns")}</p>
      <button on.click={keeper.pass_year()}>"Next year"</button>
    </header>
    <div class="forest-side">
      <div class="guide">
        if hand.held is some(twig) { <Carrying twig={twig}/> }
      </div>
      <Valley/>
    </div>
  </main>
}
