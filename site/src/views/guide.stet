// The strip above the valley, which says what needs the keeper now.
import browser
import ../rules/advice { Breeding, Hint, advise }
import ../rules/brood { Cycle, cycles_of }
import ../rules/honors { chorus_size }
import ../state/hand
import ../state/keeper
import ../state/notebook
import ../state/saving
import ../words
import ./carrying { Carrying }
import ./ending

pub view Guide() {
  <div
    class="guide"
    class.urgent={hand.held is not none or not keeper.news.is_empty()}
    on.mount={await show_news_from_top(element)}
  >
    if keeper.game.is_over() {
      <p><b class="highlight">"{ending.verdict()}."</b></p>
      <ending.SecondChance/>
    } else if hand.held is some(twig) {
      <Carrying twig={twig}/>
    } else {
      <div role="status" tabindex="-1">
        if not keeper.news.is_empty() {
          <Bulletin/>
        } else if keeper.game.year() == 1 and is_first_meeting_foreseen() {
          <Welcome/>
        } else {
          <NextStep/>
        }
      </div>
    }
  </div>
}

// Otherwise a strip that had been scrolled would hide the first of the next news.
fn show_news_from_top(strip: HTMLDivElement) {
  loop {
    shown = (keeper.news, hand.held)
    await until (keeper.news, hand.held) != shown
    strip.scroll_top = 0.0
  }
}

// The welcome promises this meeting, which a move in year 1 can call off.
fn is_first_meeting_foreseen() -> Bool {
  keeper.known_year(7) is some(year) and cycles_of(year.summers[0].emerged) == [3, 4]
}

view Welcome() {
  <p>
    <b class="highlight">
      "These cicadas come up every 3, 4 or 5 years, and the birds are catching on. "
    </b>
    "Breed them into broods that sleep long enough to outwait the birds. "
    "Press Play, and watch the 3s and 4s of Alder Hollow meet in year 7."
  </p>
}

view NextStep() {
  if advise(keeper.standings, keeper.living, keeper.ever_had, keeper.forecast) is some(advice) {
    <p>
      <b>"Next: "</b> {advice.honor.task} if advice.honor.cycle is not none {
        <span class="muted">" That takes {chorus_size.with_commas()} that survive the birds."</span>
      }
    </p>
    <div class="errand">
      if advice.hint != :plain { <p class="muted">{describe(advice.hint)}</p> }
      if advice.hint is :breed(:cross(_)) | :breed_more(:cross(_))
          and advice.honor.cycle is some(cycle) {
        " "
        <button class="small" on.click={find_plan(cycle)}>"Find a plan"</button>
      }
    </div>
  } else {
    <p>"You have earned every honor, or are on course for it."</p>
  }
}

// The notebook is under the valley, and often off the screen.
fn find_plan(cycle: Cycle) {
  claim never uses saving.save

  notebook.open_plans(cycle)
  Window.scroll_into_view("notes")
  Window.focus("wanted")
}

fn describe(hint: Hint) -> Text {
  match hint {
    :plain => ""
    :shelter =>
      "They're in the forest. When they next lay, carry a twig to a wood that has few birds."
    :breed_more(breeding) =>
      "If you do nothing, those in the forest won't lay again. {describe_breeding(breeding)}"
    :breed(breeding) => describe_breeding(breeding)
  }
}

fn describe_breeding(breeding: Breeding) -> Text {
  match breeding {
    :await_birth(laying) => words.next_eggs(laying)
    :cross(pairs) => {
      choices = pairs.first_items(3).map(((mother, father)) => "the {mother}s and {father}s")
      "Carry twigs so that {choices.join(", or ")} come up together."
    }
    :out_of_reach =>
      "No two living cycles make them. Breed others first, or turn back the calendar."
  }
}

view Bulletin() {
  live news = keeper.news

  // The carry and a last chance come first, so they're in view however much other news there is.
  if @news.due is some(carry) {
    <div class="errand">
      <p><b class="highlight">"Time to carry {words.route(carry)}."</b></p>
      " "
      <button class="small primary" on.click={keeper.perform(carry.deed())}>"Carry it"</button>
    </div>
  }
  if not @news.last_chances.is_empty() {
    <p>
      <b class="doomed">"Last chance for the {words.listed(@news.last_chances)}. "</b>
      "Carry a twig to a safer wood this year, or let them go."
    </p>
  }
  if not @news.newborn.is_empty() {
    <p>
      <b class="highlight">"Hybrid {words.listed(@news.newborn)} are in the twigs. "</b>
      "Drag their twig to a quiet wood, away from the birds that their parents fed."
    </p>
  }
  for site in @news.fallen {
    <p>
      <b class="doomed">"The wood at {words.grove_name(site)} has fallen. "</b>
      "Nothing can lay there until it's replanted."
    </p>
  }
}
