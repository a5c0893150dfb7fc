// Everything about one grove: its wood, its birds, this summer and the broods that are waiting.
import icons { Icon }
import ../rules/birds { appetite }
import ../rules/brood { Brood }
import ../rules/forest { Site }
import ../rules/game { last_year }
import ../rules/grove { Grove, Summer }
import ../rules/prospects
import ../state/clock
import ../state/keeper
import ../words
import ./badge { Badge }

pub view GroveNotes(site: Site) {
  live grove = keeper.game.forest.groves[site]
  live summer = keeper.game.this_year().summers[site]

  <div class="grove-notes">
    <div>
      <p class="wood-note"><Icon name={icons.trees}/>{describe_wood(@grove)}</p>
      <p class="bird-note"><Icon name={icons.bird}/>{describe_birds(@grove, @summer)}</p>
      <ul class="rows summer" aria-label="This summer">
        for at, brood in @summer.emerged key brood.cycle {
          eaten = brood.count - @summer.survivors[at].count
          <li>
            <Badge cycle={brood.cycle}/>
            " {brood.count.with_commas()} came up, and {eaten.with_commas()} were eaten."
          </li>
        }
      </ul>
    </div>
    <div>
      if @grove.broods.is_empty() {
        <p class="muted">"No brood is waiting here."</p>
      }
      <ul class="rows waiting" aria-label="Waiting">
        for brood in @grove.broods.sorted_by(brood => brood.due()) key (brood.cycle, brood.laid) {
          <Waiting site={site} brood={brood}/>
        }
      </ul>
    </div>
  </div>
}

fn describe_wood(grove: Grove) -> Text {
  wood = grove.wood else return "A clearing, with no twigs to lay in."
  if wood.planted == grove.year { return "Newly planted. It will fall in year {wood.falls()}." }
  "Twigs for {grove.room().with_commas()} eggs. The wood will fall in year {wood.falls()}."
}

fn describe_birds(grove: Grove, summer: Summer) -> Text {
  "{summer.birds.with_commas()} birds can eat {appetite(summer.birds).with_commas()} cicadas. "
    + "Next year there will be {grove.birds.with_commas()} birds."
}

view Waiting(site: Site, brood: Brood) {
  live now = keeper.game.year()
  live fate = prospects.prospect(brood, site, keeper.forecast).fate

  <li>
    <Badge cycle={brood.cycle}/>
    <span class="what">
      " {brood.count.with_commas()} {if brood.laid == @now { "eggs" } else { "nymphs" }}. "
      <span class={if @fate.is_near(@now) { "doomed" } else { "lasting" }}>
        {words.fate(@fate, @now)}
      </span>
    </span>
    " "
    <button
      class="small"
      aria-label="Run to year {brood.due()}, for the {brood.cycle}s"
      disabled={brood.due() > last_year}
      on.click={clock.hurry_to(brood.due())}
    >
      "Year {brood.due()}"
      <Icon name={icons.fast_forward}/>
    </button>
  </li>
}
