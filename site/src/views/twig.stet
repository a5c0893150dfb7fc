// A twig of this year's eggs. It can be dragged to another grove, or pressed to pick it up.
import browser
import icons { Icon }
import ../paint/colors { color_of }
import ../rules/brood { Brood }
import ../rules/forest { Site, grove_count }
import ../state/clock
import ../state/hand { Held }
import ../state/keeper
import ../words

// A press that wanders less than this many pixels is a click.
const drag_threshold = 6.0

// The more twigs a grove has, the less room each one gets, so that they all fit in its trees. In
// the narrowest grove, a twig with a leaf takes a whole row. Small ones go two to a row, or three
// if they have no counts, so even 18 take only six rows.
const most_with_leaves = 2
const most_at_full_size = 4
const most_with_counts = 10

data Press { pointer: Int, x: F64, y: F64 }

// `among` is how many twigs its grove has.
pub view Twig(site: Site, eggs: Brood, among: Int) {
  var press: Press? = none
  var dragged_by: (F64, F64)? = none

  // The browser ends a drag with a click, which mustn't pick the twig up again.
  var ignores_click = false

  live this_twig = Held { from: site, cycle: eggs.cycle }
  live is_held = hand.held == @this_twig
  live is_due = keeper.news.due is some(carry) and carry.from == site and carry.cycle == eggs.cycle
  live is_in_the_news =
    @is_due or keeper.news.newborn.has(eggs.cycle) or keeper.news.last_chances.has(eggs.cycle)
  live offset = if @is_held { @dragged_by } else { none }

  fn begin(event: PointerEvent) {
    if event.button != 0 { return }

    // Otherwise the eggs might hatch under the pointer.
    clock.pause()
    @press = Press { pointer: event.id, x: event.client_x, y: event.client_y }
    @ignores_click = false
  }

  fn follow(event: PointerEvent) {
    start = @press else return
    if event.id != start.pointer { return }
    (dx, dy) = (event.client_x - start.x, event.client_y - start.y)
    if @dragged_by is none {
      if dx.hypot(dy) < drag_threshold { return }
      if not @is_held { hand.pick_up(@this_twig) }
    }

    @dragged_by = (dx, dy)
  }

  fn let_go(over: Site?) {
    @press = none
    if @dragged_by.take() is none { return }
    @ignores_click = true
    if not @is_held { return }
    if over is some(to) { hand.hang_in(to) } else { hand.put_back() }
  }

  fn toggle(event: PointerEvent) {
    is_from_keyboard = event.click_count == 0
    if @ignores_click and not is_from_keyboard { return }
    if @is_held { hand.put_back() } else { hand.pick_up(@this_twig) }
  }

  <button
    class="plain twig"
    class.in-the-news={@is_in_the_news and hand.held is none}
    class.crowded={among > most_at_full_size}
    class.dragged={@offset is not none}
    style.background-color={color_of(eggs.cycle)}
    style.translate="{@offset?.0 else 0.0}px {@offset?.1 else 0.0}px"
    aria-label="Twig of {eggs.cycle}s in {words.grove_name(site)}"
    aria-pressed={@is_held}
    on.pointerdown={begin(event)}
    on.pointermove={follow(event)}
    on.pointerup={let_go(site_under(event))}
    on.pointercancel={let_go(none)}
    on.click={toggle(event)}
  >
    if among <= most_with_leaves { <Icon name={icons.leaf}/> }
    <b>"{eggs.cycle}"</b>
    if among <= most_with_counts {
      " "
      <small>{words.roughly(eggs.count)}</small>
    }
  </button>
}

// It's none where something lies over the valley, as the strip and the controls do on a phone.
fn site_under(event: PointerEvent) -> Site? {
  layers = document.elements_from_point(event.client_x, event.client_y)

  // The twig that's being dragged is under the pointer too, and still belongs to its own grove.
  top = try layers.first_where(layer => layer.closest(".twig") is none)
  for site in 0..grove_count {
    if top.closest("#plot-{site}") is not none { return site }
  }

  none
}
