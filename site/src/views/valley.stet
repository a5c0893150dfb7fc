// The picture of the valley, with each grove's controls laid over it.
import browser
import ../paint/landscape
import ../paint/stage
import ../paint/trees
import ../rules/forest { Site, grove_count }
import ../state/keeper
import ../words

const narrow_screen = "(max-width: 640px)"

var is_narrow = Window.matches_media(narrow_screen)

task follow_screen_width {
  loop {
    await Window.wait_for(["resize"])
    @is_narrow = Window.matches_media(narrow_screen)
  }
}

// On a phone the valley is cut in two, and one half goes under the other.
pub view Valley() {
  <section class="valley" aria-label="The valley">
    if @is_narrow {
      <Stretch sites={[0, 1, 2]}/>
      <Stretch sites={[3, 4, 5]}/>
    } else {
      <Stretch sites={[0, 1, 2, 3, 4, 5]}/>
    }
  </section>
}

view Stretch(sites: List<Site>) {
  live pixels_across = stage.grove_width * F64(sites.size) * stage.density
  live pixels_down = stage.height * stage.density

  <div class="stretch">
    <canvas
      class="scenery"
      width={@pixels_across}
      height={@pixels_down}
      aria-hidden="true"
      on.mount={await keep_scenery_painted(element, sites)}
    ></canvas>
    <div class="plots">
      for site in sites { <h2>{words.grove_name(site)}</h2> }
    </div>
  </div>
}

fn keep_scenery_painted(canvas: HTMLCanvasElement, sites: List<Site>) {
  pen = canvas.get_context("2d") else return
  loop {
    forest = copy keeper.game.forest
    stage.begin(pen, sites[0])
    landscape.paint_distance(pen)
    landscape.paint_soil(pen)
    for site in sites {
      trees.paint_roots(pen, site, forest.groves[site])
      trees.paint_wood(pen, site, forest.groves[site])
    }

    landscape.paint_grass(pen)
    await until keeper.game.forest != forest
  }
}
