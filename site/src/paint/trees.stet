// Each grove's wood, drawn at its age.
import browser
import math { tau }
import ../rules/forest { Site }
import ../rules/grove { Grove }
import ../rules/wood { lifespan, years_to_grow }
import ./brush { Pen, disc, mix, noise, oval }
import ./stage { ground }

// A wood turns to rust, and drops its leaves, over its last so many years.
const years_of_decline = 45.0

// Each grove has its own kind of tree.
const leaf_hues: List<F64> = [142.0, 104.0, 84.0, 160.0, 122.0, 96.0]

// `light` is less for a tree that stands further back.
data Tree { seed: Int, x: F64, height: F64, hue: F64, light: F64, foliage: F64 }

// The offset, height and light of each tree in a wood, from back to front.
const stand: List<(F64, F64, F64)> = [
  (-50.0, 128.0, 0.62),
  (48.0, 140.0, 0.66),
  (-4.0, 188.0, 0.84),
  (-36.0, 104.0, 1.0),
  (38.0, 92.0, 1.05),
]

pub fn paint_wood(pen: Pen, site: Site, grove: Grove) {
  wood = grove.wood else return paint_clearing(pen, site)
  for tree in trees_of(site, F64(grove.year - wood.planted)) {
    paint_trunk(pen, tree)
    paint_crown(pen, tree)
  }
}

pub fn paint_roots(pen: Pen, site: Site, grove: Grove) {
  wood = grove.wood else return
  pen.stroke_style = "rgb(190 150 105 / 0.13)"
  for tree in trees_of(site, F64(grove.year - wood.planted)) {
    for root in 0..4 {
      reach = (noise(tree.seed, 40 + root) - 0.5) * tree.height * 0.5
      depth = mix(0.35, 0.95, noise(tree.seed, 50 + root)) * tree.height
      pen.line_width = 0.6 + tree.height / 130.0
      pen.begin_path()
      pen.move_to(tree.x, ground)
      pen.bezier_curve_to(
        tree.x + reach,
        ground + depth * 0.3,
        tree.x,
        ground + depth * 0.5,
        tree.x + reach,
        ground + depth,
      )
      pen.stroke()
    }
  }
}

fn trees_of(site: Site, age: F64) -> List<Tree> {
  growth = 0.2 + 0.66 * min(age / F64(years_to_grow), 1.0) + 0.24 * age / F64(lifespan)
  decline = max(0.0, 1.0 - (F64(lifespan) - age) / years_of_decline)
  List.filled_by(stand.size, at => {
    (offset, height, light) = stand[at]
    seed = site * 10 + at
    Tree {
      seed,
      x: stage.middle_of(site) + offset + 14.0 * (noise(seed, 1) - 0.5),
      height: height * growth * mix(0.86, 1.1, noise(seed, 2)),
      hue: mix(leaf_hues[site] + 18.0 * noise(seed, 3), 22.0, min(decline * 1.6, 1.0)),
      light,
      foliage: 1.0 - 0.9 * decline * decline,
    }
  })
}

fn paint_trunk(pen: Pen, tree: Tree) {
  (x, tall) = (tree.x, tree.height)
  bark = "hsl(24 24% {17.0 * tree.light}%)"
  girth = 0.8 + tall / 34.0
  pen.fill_style = bark
  pen.begin_path()
  pen.move_to(x - girth * 1.5, ground)
  pen.quadratic_curve_to(x - girth * 0.3, ground - tall * 0.15, x, ground - tall * 0.88)
  pen.quadratic_curve_to(x + girth * 0.5, ground - tall * 0.15, x + girth * 1.5, ground)
  pen.fill()

  pen.stroke_style = bark
  pen.line_width = girth * 0.36
  pen.line_cap = :round
  for branch in 0..6 {
    fork = ground - tall * (0.26 + 0.075 * F64(branch))
    reach = tall * mix(0.12, 0.22, noise(tree.seed, 20 + branch))
      * if branch % 2 == 0 { 1.0 } else { -1.0 }
    pen.begin_path()
    pen.move_to(x, fork)
    pen.quadratic_curve_to(x + reach * 0.8, fork - tall * 0.05, x + reach, fork - tall * 0.2)
    pen.stroke()
  }
}

const tufts_per_crown = 64

// The tufts go from the bottom of the crown to its top, and get lighter as they go.
fn paint_crown(pen: Pen, tree: Tree) {
  for tuft in 0..tufts_per_crown {
    seed = tree.seed * 100 + tuft
    if noise(seed, 4) > tree.foliage { continue }
    rise = F64(tuft) / F64(tufts_per_crown)
    breadth = ((0.08 + 0.4 * rise) * tau).sin()
    across = (2.0 * (F64(tuft) * 0.618).floor_mod(1.0) - 1.0) * breadth
    lightness = (15.0 + 19.0 * rise + 5.0 * across + 5.0 * noise(seed, 5)) * tree.light
    pen.fill_style = "hsl({tree.hue - 22.0 * rise} 36% {lightness}%)"
    disc(
      pen,
      tree.x + across * tree.height * 0.24,
      ground - tree.height * mix(0.4, 0.95, rise),
      tree.height * mix(0.045, 0.085, noise(seed, 6)),
    )
  }
}

const petal_colors: List<Text> = ["#f5e6b8", "#e9a6a0", "#d9c4f2"]

fn paint_clearing(pen: Pen, site: Site) {
  pen.line_width = 1
  pen.stroke_style = "#3f6a3f"
  for flower in 0..26 {
    seed = site * 100 + flower
    x = stage.left_of(site) + mix(10.0, 150.0, noise(seed, 1))
    top = ground - mix(10.0, 30.0, noise(seed, 2))
    lean = 8.0 * (noise(seed, 3) - 0.5)
    brush.line(pen, x, ground, x + lean, top)
    pen.fill_style = petal_colors[flower % petal_colors.size]
    oval(pen, x + lean, top, 2.2, 1.5)
  }
}
