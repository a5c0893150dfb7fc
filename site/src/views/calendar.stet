// The spiral calendar and its controls.
import browser
import ../paint/calendar as picture { Emphasis }
import ../paint/motion { Motion }
import ../paint/spiral { Reach, Spiral }
import ../state/almanac
import ../state/following
import ../state/keeper
import ./cycles { Winders }

// The spiral as it's drawn now, which may be on its way to `goal`.
var drawn = Spiral(keeper.game.year(), almanac.reach, none)
live goal = Spiral(keeper.game.year(), almanac.reach, almanac.wound_to)

live emphasis = Emphasis {
  marked: almanac.marked,
  featured: almanac.wound_to,
  followed: following.plan,
}

pub view Calendar() {
  <section class="panel" aria-label="Calendar">
    <header>
      <h2>"The long calendar"</h2>
      <div class="segmented" role="group" aria-label="Years shown">
        for reach in Reach.all {
          <button
            class="small"
            aria-pressed={almanac.reach == reach}
            on.click={almanac.choose_reach(reach)}
          >
            {reach.label}
          </button>
        }
      </div>
    </header>
    <canvas
      class="spiral"
      width={spiral.size * picture.density}
      height={spiral.size * picture.density}
      role="slider"
      aria-label="Year on the spiral"
      aria-valuemin={@goal.first_year()}
      aria-valuemax={@goal.final_year()}
      aria-valuenow={almanac.pinned else keeper.game.year()}
      tabindex="0"
      on.mount={await keep_painted(element)}
      on.pointermove={if not event.touch { almanac.hover(year_under(event)) }}
      on.pointerleave={almanac.hover(none)}
      on.click={almanac.pin(year_under(event))}
      on.keydown.left.prevent={move_pin(-1)}
      on.keydown.right.prevent={move_pin(1)}
      on.keydown.pagedown.prevent={move_pin(-10)}
      on.keydown.pageup.prevent={move_pin(10)}
      on.keydown.home.prevent={almanac.pin(@goal.first_year())}
      on.keydown.end.prevent={almanac.pin(@goal.final_year())}
    ></canvas>
    <ul class="legend">
      <li><i class="past"></i>"came up"</li>
      <li><i class="future"></i>"will come up"</li>
      <li><i class="collision"></i>"collision in one grove"</li>
      if following.plan is some(plan) {
        <li><i class="planned-carry"></i>"your plan's carry, year {plan.carry.year}"</li>
        <li>
          <i class="planned-collision"></i>
          "its collision, year {plan.year}"
          if plan.year > @goal.final_year() { " (see {Reach.whole.label})" }
        </li>
      }
    </ul>
    <Winders/>
  </section>
}

fn year_under(event: PointerEvent) -> Int? {
  scale = spiral.size / event.width
  @drawn.year_at(event.x * scale, event.y * scale)
}

fn move_pin(years: Int) {
  from = almanac.pinned else keeper.game.year()
  almanac.pin((from + years).clamp(@goal.first_year(), @goal.final_year()))
}

fn keep_painted(canvas: HTMLCanvasElement) {
  pen = canvas.get_context("2d") else return
  var motion = Motion(), painted: (Spiral, Emphasis, Int)? = none
  loop {
    motion.tick(await Window.next_frame())
    @drawn.glide_toward(@goal, motion.part(6.0))
    wanted = (@drawn, @emphasis, keeper.revision)
    if painted == wanted { continue }
    picture.paint(pen, @drawn, keeper.game.history, keeper.forecast, @emphasis)
    painted = wanted
  }
}
