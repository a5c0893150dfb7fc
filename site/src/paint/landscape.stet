// The sky, the hills and the soil, which never change.
import browser
import ./brush { Pen, disc, noise, oval }
import ./stage { ground, height, width }

pub fn paint_distance(pen: Pen) {
  sky = pen.create_linear_gradient(0, 0, 0, ground)
  sky.add_color_stop(0, "#12283a")
  sky.add_color_stop(0.35, "#2f5566")
  sky.add_color_stop(0.62, "#b0907a")
  sky.add_color_stop(0.8, "#f2b872")
  pen.fill_style = sky
  pen.fill_rect(0, 0, width, ground)

  for star in 0..70 {
    depth = noise(star, 2)
    pen.fill_style = "rgb(255 246 220 / {0.7 * (1.0 - depth)})"
    disc(pen, noise(star, 1) * width, depth * 120.0, 0.4 + 0.6 * noise(star, 3))
  }

  paint_sun(pen, 632.0, 196.0)
  paint_ridge(pen, "#8d7f7c", 240.0, 1.0)
  paint_ridge(pen, "#5c6a6b", 266.0, 4.0)
  paint_ridge(pen, "#35504d", 294.0, 9.0)
}

fn paint_sun(pen: Pen, x: F64, y: F64) {
  glow = pen.create_radial_gradient(x, y, 10, x, y, 260)
  glow.add_color_stop(0, "rgb(255 222 150 / 0.75)")
  glow.add_color_stop(0.3, "rgb(255 190 120 / 0.25)")
  glow.add_color_stop(1, "rgb(255 190 120 / 0)")
  pen.fill_style = glow
  pen.fill_rect(0, 0, width, ground)
  pen.fill_style = "#fff0c4"
  disc(pen, x, y, 24.0)
}

fn paint_ridge(pen: Pen, color: Str, level: F64, phase: F64) {
  fill_below(
    pen,
    color,
    x => level + 13.0 * (x / 97.0 + phase).sin() + 6.0 * (x / 41.0 - phase).sin(),
  )
}

// Fills everything under a skyline.
fn fill_below(pen: Pen, color: Str, skyline: fn(F64) -> F64) {
  pen.fill_style = color
  pen.begin_path()
  pen.move_to(0, height)
  for step in 0..=120 {
    x = F64(step) / 120.0 * width
    pen.line_to(x, skyline(x))
  }

  pen.line_to(width, height)
  pen.fill()
}

const strata: List<Text> = ["#3a2a1e", "#32241b", "#2a1e18", "#221815", "#1b1412"]

pub fn paint_soil(pen: Pen) {
  fill_below(pen, "#27452f", x => ground - 9.0 + 2.0 * (x / 33.0).sin())
  for layer, color in strata {
    depth = F64(layer)
    fill_below(
      pen,
      color,
      x => ground + 2.0 + depth * 48.0 + (1.5 + depth) * (x / 58.0 + depth * 2.0).sin(),
    )
  }

  pen.fill_style = "rgb(255 225 190 / 0.05)"
  for stone in 0..260 {
    size = 1.0 + 4.0 * noise(stone, 6).powi(4)
    y = ground + 12.0 + noise(stone, 5) * (height - ground)
    oval(pen, noise(stone, 4) * width, y, size * 1.5, size, turn: noise(stone, 7) - 0.5)
  }
}

pub fn paint_grass(pen: Pen) {
  pen.line_width = 1.2
  pen.stroke_style = "#4c7743"
  pen.begin_path()
  for blade in 0..520 {
    (x, y) = (noise(blade, 8) * width, ground + 2.0 - 7.0 * noise(blade, 11))
    pen.move_to(x, y)
    pen.line_to(x + 6.0 * (noise(blade, 9) - 0.5), y - 3.0 - 7.0 * noise(blade, 10))
  }

  pen.stroke()
}
