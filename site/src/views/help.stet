// How to play.
import icons { Icon }
import widgets/dialog
import widgets/shortcuts
import ../rules/birds { cicadas_per_bird }
import ../rules/brood { longest_cycle, shortest_cycle }
import ../rules/forest { years_per_acorn }
import ../rules/plans { eggs_worth_a_plan, years_to_carry }
import ../rules/wood { lifespan, years_to_grow }
import ../state/commands
import ./badge { Badges }

pub view Help() {
  <dialog.Dialog class="help" aria-label="How to play" on.close={commands.close_help()}>
    <h2 tabindex="-1" autofocus>"How to keep a forest"</h2>
    <div class="topics">
      <Topic title="Cicadas count the years">
        "A brood comes up exactly its cycle after the year it was laid. In the soil, it lies as deep as it has years to go. "
        "Two that lie level in one grove will meet."
      </Topic>
      <Topic title="Birds eat their fill">
        "Each bird eats up to {cicadas_per_bird} a summer, so only a crowd gets through. A feast swells the flock by half, "
        "and lean years thin it. Birds gain on a short cycle, and a long one outwaits them."
      </Topic>
      <Topic title="Broods that meet interbreed">
        "Their hybrids wait for the sum or the difference of the two cycles, if that is from {shortest_cycle} to {longest_cycle}. "
        <span class="example">
          <Badges cycles={[4, 7]}/> " → " <Badges cycles={[3, 11]} joined_by=" and "/>
        </span>
      </Topic>
      <Topic title="You carry the twigs">
        "In the year that eggs are laid, drag their twig to another wood. Press it first to take only half. "
        "Each wood shows what would become of them."
      </Topic>
      <Topic title="Woods don't last">
        "A wood takes {years_to_grow} years to grow, and falls at {lifespan}. Planting one costs an acorn, "
        "and you get another every {years_per_acorn} years."
      </Topic>
      <Topic title="The calendar knows">
        "It shows what will happen if you do nothing. Wind it to a cycle to line those years up. "
        "Choose a year to run to it, or to turn back and try again. "
        "On the spiral, ← and → go a year at a time, Page Up and Page Down go ten, and Home and End go to its ends."
      </Topic>
      <Topic title="Missed a swarm?">
        "Previous swarm, the " <Icon name={icons.skip_back}/>
        " button beside Undo or the key B, goes back to the latest year in which a brood came up, with its twigs still in the trees. "
        "It asks first if that would drop a move."
      </Topic>
      <Topic title="The notebook has plans">
        "Choose a cycle under Plans. Each plan is one carry of a whole twig, this year or in the next {years_to_carry}, "
        "that leads to at least {eggs_worth_a_plan.with_commas()} hybrid eggs of that cycle, if you make no other move."
      </Topic>
      <Topic title="Follow a plan">
        "The spiral marks its carry with a diamond, and its collision with a square. The years stop when it's time, as for any news, "
        "and Carry it makes the move. If you spoil the plan or miss its year, you're told that it's off."
      </Topic>
    </div>
    <details>
      <summary>"Keyboard shortcuts"</summary>
      <shortcuts.Sheet commands={commands.all()}/>
    </details>
    <footer>
      <button class="primary" on.click={commands.close_help()}>"Back to the forest"</button>
    </footer>
  </dialog.Dialog>
}

view Topic(title: Str, children: view()) {
  <div>
    <h3>{title}</h3>
    <p>children()</p>
  </div>
}
