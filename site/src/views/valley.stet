// The picture of the valley, with each grove's controls laid over it.
import browser
import ../paint/brush { mix }
import ../paint/burrows
import ../paint/landscape
import ../paint/motion { Motion }
import ../paint/stage
import ../paint/trees
import ../paint/wildlife { Air }
import ../rules/forest { Site }
import ../state/keeper
import ./plot { Plot }

const narrow_screen = "(max-width: 640px)"

var is_narrow = Window.matches_media(narrow_screen)

task follow_screen_width {
  loop {
    await Window.wait_for(["resize"])
    @is_narrow = Window.matches_media(narrow_screen)
  }
}

// On a phone the valley is cut in two, and one half goes under the other.
pub view Valley() {
  <section class="valley" aria-label="The valley">
    if @is_narrow {
      <Stretch sites={[0, 1, 2]}/>
      <Stretch sites={[3, 4, 5]}/>
    } else {
      <Stretch sites={[0, 1, 2, 3, 4, 5]}/>
    }
  </section>
}

view Stretch(sites: List<Site>) {
  live pixels_across = stage.grove_width * F64(sites.size) * stage.density
  live pixels_down = stage.height * stage.density

  <div class="stretch">
    <canvas
      class="scenery"
      width={@pixels_across}
      height={@pixels_down}
      aria-hidden="true"
      on.mount={await keep_scenery_painted(element, sites)}
    ></canvas>
    <canvas
      class="wildlife"
      width={@pixels_across}
      height={@pixels_down}
      aria-hidden="true"
      on.mount={await animate_wildlife(element, sites)}
    ></canvas>
    <div class="plots">
      for site in sites { <Plot site={site}/> }
    </div>
  </div>
}

fn keep_scenery_painted(canvas: HTMLCanvasElement, sites: List<Site>) {
  pen = canvas.get_context("2d") else return
  loop {
    painted = keeper.revision
    stage.begin(pen, sites[0])
    landscape.paint_distance(pen)
    landscape.paint_soil(pen)
    for site in sites {
      trees.paint_roots(pen, site, keeper.game.forest.groves[site])
      trees.paint_wood(pen, site, keeper.game.forest.groves[site])
    }

    landscape.paint_grass(pen)
    burrows.paint_depth_marks(pen, sites[sites.size - 1])
    await until keeper.revision != painted
  }
}

fn animate_wildlife(canvas: HTMLCanvasElement, sites: List<Site>) {
  pen = canvas.get_context("2d") else return
  var motion = Motion(), airs = sites.map(_ => Air()), now = F64(keeper.game.year())
  loop {
    motion.tick(await Window.next_frame())
    now = mix(now, F64(keeper.game.year()), motion.part(9.0))
    stage.begin(pen, sites[0])
    for at, site in sites {
      burrows.paint_burrows(pen, site, keeper.game.forest.groves[site], now)
      airs[at].drift_toward(keeper.game.this_year().summers[site], motion.part(3.5))
      airs[at].paint(pen, site, motion.seconds)
    }
  }
}
