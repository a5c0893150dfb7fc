// Where things are in the picture of the valley, which has a column for each grove.
import browser
import ../rules/forest { Site, grove_count }
import ./brush { Pen }

pub const grove_width = 160.0
pub const width: F64 = grove_width * F64(grove_count)
pub const height = 560.0

// The 42% in views/plot.css, which rests the twigs on the ground, comes from this and the height.
pub const ground = 330.0

// A canvas has this many pixels to each unit, so that it's sharp on a dense screen.
pub const density = 2.0

pub fn left_of(site: Int) -> F64 { F64(site) * grove_width }

pub fn middle_of(site: Int) -> F64 { left_of(site) + grove_width / 2.0 }

// Wipes a canvas, and aims its pen at the stretch of the valley that begins with this grove.
pub fn begin(pen: Pen, first: Site) {
  pen.set_transform(density, 0, 0, density, -left_of(first) * density, 0)
  pen.clear_rect(0, 0, width, height)
}
