// The broods underground. Each is as deep as it has years to wait, so two that lie level with each
// other are going to meet.
import browser
import ../rules/brood { Brood }
import ../rules/forest { Site }
import ../rules/grove { Grove }
import ./brush { Pen, disc, line, oval }
import ./colors { color_of }
import ./stage { ground }

const lane_count = 5
const lane_width = 28.0

// The first few years get more room, since that is where most broods are.
pub fn depth_of(years_left: F64) -> F64 { ground + 212.0 * (max(years_left, 0.0) / 19.0).pow(0.75) }

pub fn paint_depth_marks(pen: Pen, last: Site) {
  pen.font = "italic 12px Georgia, serif"
  pen.text_align = :right
  pen.text_baseline = :bottom
  pen.fill_style = "rgb(241 233 214 / 0.5)"
  pen.stroke_style = "rgb(241 233 214 / 0.09)"
  pen.line_width = 1
  for years in [5, 10, 15] {
    y = depth_of(F64(years))
    line(pen, 0.0, y, stage.width, y)
    pen.fill_text("{years} years to go", stage.left_of(last + 1) - 6.0, y - 1.0)
  }
}

// Gives each brood a lane. It keeps to its cycle's own unless another brood is in the way.
pub fn lanes_of(broods: [Brood]) -> List<Int> {
  var lanes = List<Int>()
  for brood in broods {
    choices = List.filled_by(lane_count, step => (brood.cycle + 3 + step) % lane_count)
    best = choices.min_by(lane => crowding(broods, lanes, lane, brood.due())) else panic("no lanes")
    lanes.push(best)
  }

  lanes
}

fn crowding(broods: [Brood], lanes: [Int], lane: Int, due: Int) -> Int {
  var total = 0
  for at, taken in lanes {
    if taken == lane { total += max(0, 3 - (broods[at].due() - due).abs()) }
  }

  total
}

// `now` lags behind the grove's year, so that the nymphs climb and don't jump.
pub fn paint_burrows(pen: Pen, site: Site, grove: Grove, now: F64) {
  xs = lanes_of(grove.broods).map(lane => stage.middle_of(site) + F64(lane - 2) * lane_width)
  ys = grove.broods.map(brood => depth_of(min(F64(brood.due()) - now, F64(brood.cycle))))
  for at, brood in grove.broods {
    if grove.broods[..at].find_last_where(other => other.due() == brood.due()) is some(mate) {
      pen.stroke_style = "rgb(255 240 200 / 0.75)"
      pen.line_width = 2
      line(pen, xs[mate], ys[mate], xs[at], ys[at])
    }
  }

  for at, brood in grove.broods {
    pen.save()
    pen.translate(xs[at], ys[at])
    size = 0.8 + 0.35 * min(F64(brood.count) / 40_000.0, 1.0).sqrt()
    pen.scale(size, size)
    if brood.laid == grove.year { paint_place_for(pen, brood) } else { paint_nymph(pen, brood) }
    pen.restore()
  }
}

fn paint_nymph(pen: Pen, brood: Brood) {
  pen.fill_style = "rgb(10 6 4 / 0.55)"
  oval(pen, 0.0, -1.0, 14.0, 16.0)
  pen.stroke_style = color_of(brood.cycle)
  pen.fill_style = color_of(brood.cycle)
  pen.line_width = 1.3
  pen.line_cap = :round
  for side in [-1.0, 1.0] {
    line(pen, 6.0 * side, -5.0, 11.0 * side, -10.0)
    line(pen, 7.0 * side, 0.0, 13.0 * side, -1.0)
    line(pen, 7.0 * side, 4.0, 11.0 * side, 8.0)
  }

  oval(pen, 0.0, 1.0, 9.5, 11.0)
  oval(pen, 0.0, -10.0, 5.5, 4.0)
  pen.fill_style = "#b3202c"
  for side in [-1.0, 1.0] { disc(pen, 4.2 * side, -11.5, 1.7) }
  paint_number(pen, brood, colors.dark_ink)
}

// Eggs are still up in the twigs, so this only marks where they will dig down to.
fn paint_place_for(pen: Pen, brood: Brood) {
  pen.fill_style = "#211713"
  disc(pen, 0.0, 1.0, 11.0)
  pen.stroke_style = color_of(brood.cycle)
  pen.line_width = 1.3
  pen.set_line_dash([3, 3])
  brush.ring(pen, 0.0, 1.0, 11.0)
  paint_number(pen, brood, color_of(brood.cycle))
}

fn paint_number(pen: Pen, brood: Brood, color: Str) {
  pen.fill_style = color
  pen.font = "bold {if brood.cycle < 10 { 13 } else { 11 }}px system-ui, sans-serif"
  brush.label(pen, "{brood.cycle}", 0.0, 2.0)
}
