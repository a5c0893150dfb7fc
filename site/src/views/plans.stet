// The notebook's plans for breeding a cycle.
import ../rules/brood { Cycle }
import ../rules/intent { Intent }
import ../rules/layings
import ../rules/mating { every_cycle }
import ../rules/plans { Plan, best_plans, years_to_carry }
import ../state/clock
import ../state/following
import ../state/keeper
import ../state/notebook
import ../words

pub view Plans() {
  <label class="wanted">
    "Cycle to breed"
    <select id="wanted" value={notebook.wanted} on.change={notebook.open_plans(value)}>
      for cycle in every_cycle() { <option value={cycle}>"{cycle}s"</option> }
    </select>
  </label>

  // A search in every year would slow the years down.
  if clock.is_running {
    <p class="muted">"Plans are listed when the years stop."</p>
    <NextEggs cycle={notebook.wanted}/>
  } else {
    <Shortlist wanted={notebook.wanted}/>
  }

  // It comes last, so that the list stays still under a press on Follow.
  <div role="status" tabindex="-1">
    if following.plan is some(plan) { <Followed plan={plan}/> }
  </div>
}

view Shortlist(wanted: Cycle) {
  live best = best_plans(keeper.game.forest, wanted)

  <div class="verdict" role="status">
    if @best.is_empty() {
      <p>"No single carry in the next {years_to_carry} years makes them."</p>
    }
    <NextEggs cycle={wanted}/>
  </div>
  <ol class="rows plans" aria-label="Plans for the {wanted}s">
    for plan in @best key (plan.year, plan.carry.to) { <Offer plan={plan}/> }
  </ol>
}

view NextEggs(cycle: Cycle) {
  if layings.next_laying(keeper.forecast, cycle, keeper.ever_had) is some(laying) {
    <p class="muted">{words.next_eggs(laying)}</p>
  }
}

view Offer(plan: Plan) {
  live is_followed = following.plan == plan

  <li>
    <span id="plan-{plan.year}-{plan.carry.to}" class="what">{describe(plan)}</span>
    <button
      class="small"
      aria-describedby="plan-{plan.year}-{plan.carry.to}"
      aria-current={@is_followed}
      on.click={following.follow(Intent.of(plan))}
    >
      if @is_followed { "Following" } else { "Follow" }
    </button>
  </li>
}

view Followed(plan: Plan) {
  <div class="followed">
    <p>
      <b class="highlight">"Your plan for the {plan.wanted}s. "</b>
      <span class="what">{describe(plan)}</span>
    </p>
    <button class="small" on.click={following.stop()}>"Stop following"</button>
  </div>
}

fn describe(plan: Plan) -> Text {
  "In year {plan.carry.year}, carry {words.route(plan.carry)}. "
    + "The {words.listed(plan.parents)} meet there in year {plan.year}, "
    + "and lay {plan.eggs.with_commas()} eggs of the {plan.wanted}s."
}
