// The labels and controls that lie over one grove in the picture of the valley.
import icons { Icon }
import ../rules/forest { Site }
import ../rules/prospects { Trial }
import ../state/clock
import ../state/hand
import ../state/keeper
import ../state/notebook
import ../words
import ./twig { Twig }

// A wood is labeled with the years that it has left once they are this few.
const years_of_warning = 30

pub view Plot(site: Site) {
  live grove = keeper.game.forest.groves[site]
  live twigs = @grove.twigs()
  live birds = keeper.game.this_year().summers[site].birds
  live years_left = @grove.wood.map(wood => wood.falls() - @grove.year)
  live name = words.grove_name(site)
  live trial = try_held_twig_in(site)

  // At any faster pace the twigs would only flicker.
  live is_flashing_by = clock.is_running and clock.speed != :slow

  <div id="plot-{site}" class="plot" role="group" tabindex="-1" aria-label={@name}>
    <button
      class="plain heading"
      aria-label="Look at {@name}"
      aria-describedby="birds-{site}"
      aria-pressed={notebook.site == site}
      on.click={notebook.open_grove(site)}
    >
      <span class="name">{@name}</span>
      <span id="birds-{site}" class="birds">
        <Icon name={icons.bird}/>"{@birds.with_commas()} birds"
      </span>
      if @years_left is some(years) and years <= years_of_warning {
        <span class="falling">"falls in {years.with_noun("year", "years")}"</span>
      }
    </button>
    <div class="twigs">
      if not @is_flashing_by and not keeper.game.is_over() {
        for eggs in @twigs key eggs.cycle { <Twig site={site} eggs={eggs} among={@twigs.size}/> }
      }
      if @grove.wood is none and not keeper.game.is_over() { <PlantButton site={site}/> }
    </div>
    if @trial is some(trial) { <Landing site={site} trial={trial}/> }
  </div>
}

fn try_held_twig_in(site: Site) -> Trial? {
  twig = try hand.held
  prospects.try_carrying(keeper.game.forest, twig.from, site, twig.cycle, hand.share)
}

view PlantButton(site: Site) {
  if keeper.game.forest.acorns == 0 {
    <p class="plant">"Acorn due in year {keeper.game.forest.next_acorn()}"</p>
  } else {
    <button
      class="plant small"
      aria-label="Plant a wood in {words.grove_name(site)}"
      on.click={keeper.perform(:plant(site))}
    >
      <Icon name={icons.sprout}/>
      "Plant a wood"
    </button>
  }
}

// Where the twig in hand can be hung, and what would come of that.
view Landing(site: Site, trial: Trial) {
  live fate = trial.prospect.fate

  <button
    class="plain landing"
    aria-label="Hang it in {words.grove_name(site)}"
    aria-describedby="prospect-{site}"
    on.click={hand.hang_in(site)}
  >
    <span id="prospect-{site}" class="prospect">
      <b>"Hang it here"</b>
      if trial.prospect.meeting is some(meeting) and hand.held is some(twig) {
        <span class="meeting">{words.meeting(meeting, twig.cycle)}</span>
      }
      <span class={if @fate.is_near(keeper.game.year()) { "doomed" } else { "lasting" }}>
        {words.fate(@fate, keeper.game.year())}
      </span>
      if not trial.harmed.is_empty() {
        <span class="harm">"Bad for the {words.listed(trial.harmed)}."</span>
      }
    </span>
  </button>
}
