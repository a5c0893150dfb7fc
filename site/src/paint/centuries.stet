// Where the centuries are numbered. With a thousand years on the spiral there's no room between its
// turns, so a label lies on its own turn, in a gap among the beads.
import ./spiral { Spiral, size }

pub const font = "12px system-ui, sans-serif"

// The most that a figure of that font takes up.
const figure_width = 7.6
const figure_height = 8.8

// How far a label may slide from its place, in years, with the best first.
const slides = [0.0, 0.5, -0.5, 1.0, -1.0, 1.5, -1.5, 2.0, -2.0]

// A rectangle round a point.
pub data Patch { x: F64, y: F64, width: F64, height: F64 }

pub data Label { year: Int, patch: Patch }

fn Patch.overlaps(self, other: Patch) -> Bool {
  (@x - other.x).abs() < (@width + other.width) / 2.0
    and (@y - other.y).abs() < (@height + other.height) / 2.0
}

fn Patch.is_on_canvas(self) -> Bool {
  min(@x, size - @x) >= @width / 2.0 and min(@y, size - @y) >= @height / 2.0
}

// A century is left out if there's no room near it.
pub fn labels(spiral: Spiral, take taken: List<Patch>) -> List<Label> {
  var found = List<Label>()
  for year in 100..=spiral.final_year() by 100 {
    if year < spiral.first_year() { continue }
    places = slides.map(slide => {
      (x, y) = spiral.point_of(F64(year) + slide)
      Patch { x, y, width: figure_width * F64("{year}".size), height: figure_height }
    })

    patch = places.first_where(
      place => place.is_on_canvas() and not taken.any(other => place.overlaps(other))
    ) else continue
    taken.push(patch)
    found.push(Label { year, patch })
  }

  found
}
