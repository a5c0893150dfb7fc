// Under the calendar: the year that is being pointed at, or else the collisions that are coming.
import icons { Icon }
import ../rules/brood { cycles_of, headcount }
import ../rules/collisions { Collision, collisions_in }
import ../rules/game { Year }
import ../state/almanac
import ../state/clock
import ../state/keeper
import ../state/turning_back
import ../words
import ./badge { Badges }

const collisions_listed = 5

pub view Foresight() {
  <section class="panel foresight" aria-label="Years to come" tabindex="-1">
    if almanac.marked is some(number) { <MarkedYear number={number}/> } else { <Collisions/> }
  </section>
}

view Collisions() {
  live coming = collisions_in(keeper.forecast)

  <header><h2>"Coming collisions"</h2></header>
  if keeper.game.is_over() {
    <p class="muted">"There are no more to come."</p>
  } else if @coming.is_empty() {
    <p class="muted">
      "None in sight. To make one, carry a twig to a grove that has another brood."
    </p>
  }
  <ul class="rows collisions">
    for collision in @coming.first_items(collisions_listed) key (collision.year, collision.site) {
      <CollisionRow collision={collision}/>
    }
  </ul>
  if @coming.size > collisions_listed {
    <p class="muted">"And {@coming.size - collisions_listed} more after those."</p>
  }
}

view CollisionRow(collision: Collision) {
  live place = words.grove_name(collision.site)

  <li>
    <span class="place">{@place}</span>
    " "
    <span class="what">
      <Badges cycles={collision.cycles}/>
      if collision.hybrids.is_empty() {
        <span class="muted">" no hybrids"</span>
      } else {
        " → "
        <Badges cycles={collision.hybrids} joined_by=" "/>
      }
    </span>
    " "
    <button
      class="small"
      aria-label="Run to year {collision.year}, in {@place}"
      on.click={clock.hurry_to(collision.year)}
    >
      "Year {collision.year}"
      <Icon name={icons.fast_forward}/>
    </button>
  </li>
}

view MarkedYear(number: Int) {
  live now = keeper.game.year()

  fn run_there() {
    // A press that's dropped leaves the year chosen, to be pressed again.
    if clock.hurry_to(number) { almanac.unpin() }
  }

  fn turn_back() {
    if await turning_back.ask_to_turn_back(:year(number)) { almanac.unpin() }
  }

  <header>
    <h2>"Year {number}" <small>" {words.distance(number - @now)}"</small></h2>
    if almanac.pinned == number {
      <div class="row">
        if number > @now and not keeper.game.is_over() {
          <button class="small" on.click={run_there()}>"Run to it"</button>
        } else if number < @now {
          <button class="small" on.click={await turn_back()}>"Turn back to it"</button>
        }
        <button class="small ghost icon" aria-label="Close this year" on.click={almanac.unpin()}>
          <Icon name={icons.x}/>
        </button>
      </div>
    }
  </header>
  if keeper.known_year(number) is some(year) {
    <Swarms year={year}/>
  } else {
    <p class="muted">"That is too far off to foresee."</p>
  }
}

view Swarms(year: Year) {
  if not year.has_emergence() {
    <p class="muted">"A quiet summer, with nothing above ground."</p>
  }
  <ul class="rows swarms">
    for site, summer in year.summers key site {
      if summer.emerged.is_empty() { continue }
      <li>
        <span class="place">{words.grove_name(site)}</span>
        " "
        <span class="what"><Badges cycles={cycles_of(summer.emerged)}/></span>
        " "
        <span>
          "{summer.eaten().with_commas()} of {headcount(summer.emerged).with_commas()} eaten"
        </span>
      </li>
    }
  </ul>
}
