import ./state/keeper
import ./views/valley { Valley }

view Page() {
  <main class="dark">
    <header class="masthead">
      <h1>"Keeper of the Long Broods"</h1>
      <p class="year">"Year {keeper.game.year()}"</p>
      <button on.click={keeper.pass_year()}>"Next year"</button>
    </header>
    <div class="forest-side">
      <Valley/>
    </div>
  </main>
}
