// The strip above the valley, which says what needs the keeper now.
import ../state/hand
import ../state/keeper
import ../words
import ./carrying { Carrying }

pub view Guide() {
  <div class="guide" class.urgent={hand.held is not none or not keeper.news.is_empty()}>
    if hand.held is some(twig) {
      <Carrying twig={twig}/>
    } else {
      <div role="status"><Bulletin/></div>
    }
  </div>
}

view Bulletin() {
  live news = keeper.news

  if not @news.newborn.is_empty() {
    <p>
      <b class="meeting">"Hybrid {words.listed(@news.newborn)} are in the twigs. "</b>
      "Drag their twig to a quiet wood, away from the birds that their parents fed."
    </p>
  }
  if not @news.failing.is_empty() {
    <p>
      <b class="doomed">"Last chance for the {words.listed(@news.failing)}. "</b>
      "Carry a twig to a safer wood this year, or let them go."
    </p>
  }
  for site in @news.fallen {
    <p>
      <b class="doomed">"The wood at {words.grove_name(site)} has fallen. "</b>
      "Nothing can lay there until it's replanted."
    </p>
  }
}
