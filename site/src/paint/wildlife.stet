// What flies: the cicadas that are above ground, and the birds that wait for them.
import browser
import math { tau }
import ../rules/brood { Cycle, count_of_cycle, longest_cycle, shortest_cycle }
import ../rules/forest { Site }
import ../rules/grove { Summer }
import ./brush { Pen, mix, noise, oval }
import ./colors { color_of }
import ./stage { ground }

// How many of each creature are drawn over a grove. The numbers glide, so that nothing flashes when
// the years go quickly.
pub type Air {
  swarms: List<F64> = List.filled(longest_cycle + 1, 0.0),
  birds: F64 = 0.0,
  // From 0, when the birds circle high, to 1, when they are down among the cicadas.
  frenzy: F64 = 0.0,
}

pub fn Air.new() -> Air { Air {} }

// Goes `part` of the way toward showing this summer.
pub fn Air.drift_toward(edit self, summer: Summer, part: F64) {
  for cycle in shortest_cycle..=longest_cycle {
    count = count_of_cycle(summer.emerged, cycle)
    @swarms[cycle] = mix(@swarms[cycle], F64(count).sqrt() * 0.42, part)
  }

  @birds = mix(@birds, F64(summer.birds).sqrt() * 0.55, part)
  @frenzy = mix(@frenzy, if summer.emerged.is_empty() { 0.0 } else { 1.0 }, part)
}

pub fn Air.paint(self, pen: Pen, site: Site, seconds: F64) {
  for cycle in shortest_cycle..=longest_cycle {
    paint_swarm(pen, site, cycle, @swarms[cycle], seconds)
  }

  pen.fill_style = "#0b1216"
  for bird in 0..@birds.ceil().to_int_clamped(0, 40) {
    pen.global_alpha = min(@birds - F64(bird), 1.0)
    paint_bird(pen, site, site * 100 + bird, @frenzy, seconds)
  }

  pen.global_alpha = 1
}

fn paint_swarm(pen: Pen, site: Site, cycle: Cycle, size: F64, seconds: F64) {
  pen.fill_style = color_of(cycle)
  for cicada in 0..size.to_int_clamped(0, 120) {
    seed = (site * 20 + cycle) * 120 + cicada

    // The newest of the swarm are still on their way up from the ground.
    risen = min((size - F64(cicada)) / 6.0, 1.0)
    turn = tau * noise(seed, 1) + seconds * (noise(seed, 2) - 0.5) * 1.6
    x = stage.middle_of(site) + mix(14.0, 74.0, noise(seed, 3)) * turn.cos()
    level = mix(95.0, 270.0, noise(seed, 4)) + 15.0 * (turn * 2.0 + seconds * 0.7).sin()
    paint_cicada(pen, x, mix(ground, level, risen), (seconds * 24.0 + F64(seed)).sin(), risen)
  }
}

fn paint_cicada(pen: Pen, x: F64, y: F64, beat: F64, opacity: F64) {
  pen.global_alpha = 0.45 * opacity
  for side in [-1.0, 1.0] {
    oval(pen, x + 2.8 * side, y, 3.4, 1.2, turn: side * 0.5 * beat)
  }

  pen.global_alpha = opacity
  oval(pen, x, y + 0.6, 1.4, 2.8)
}

fn paint_bird(pen: Pen, site: Site, seed: Int, frenzy: F64, seconds: F64) {
  turn = tau * noise(seed, 1) + seconds * mix(0.3, 0.75, noise(seed, 2))
  swoop = frenzy * mix(30.0, 120.0, noise(seed, 5)) * (0.5 + 0.5 * (turn * 2.0).sin())
  x = stage.middle_of(site) + mix(16.0, 66.0, noise(seed, 3)) * turn.cos()
  y = mix(82.0, 150.0, noise(seed, 4)) + 9.0 * turn.sin() + swoop
  span = 8.5 + 2.0 * turn.sin()
  lift = span * 0.5 * (seconds * 7.0 + F64(seed)).sin()

  pen.begin_path()
  pen.move_to(x - span, y - lift)
  pen.quadratic_curve_to(x - span * 0.4, y - lift - 4.0, x, y - 1.0)
  pen.quadratic_curve_to(x + span * 0.4, y - lift - 4.0, x + span, y - lift)
  pen.quadratic_curve_to(x + span * 0.4, y - lift - 1.0, x, y + 2.5)
  pen.quadratic_curve_to(x - span * 0.4, y - lift - 1.0, x - span, y - lift)
  pen.fill()
}
