// The spiral calendar. A year in which cicadas come up is a bead, with a slice for each cycle.
import browser
import math { tau }
import ../rules/brood { Cycle, cycles_of, headcount }
import ../rules/game { Year }
import ../rules/plans { Plan }
import ./brush { Pen, disc, label, line, mix, ring }
import ./centuries { Label, Patch }
import ./colors { color_of, dark_ink, pale_ink }
import ./spiral { Spiral, center, inner_radius, size }

pub const density = 2.0
const paper = "#131f21"

// The part of its room that the largest swarm's bead fills.
const fullest_bead = 0.84

// `marked` is the year that is pointed at, and every cycle but `featured` is dimmed.
pub data Emphasis { marked: Int?, featured: Cycle?, followed: Plan? }

pub fn paint(pen: Pen, spiral: Spiral, history: [Year], forecast: [Year], emphasis: Emphasis) {
  pen.set_transform(density, 0, 0, density, 0, 0)
  pen.clear_rect(0, 0, size, size)
  paint_track(pen, spiral, spiral.first, spiral.now, "rgb(240 192 104 / 0.4)")
  paint_track(pen, spiral, spiral.now, spiral.first + spiral.span, "rgb(169 181 172 / 0.18)")
  paint_hand(pen, spiral, history.size)
  shown = [history, forecast].map(years => in_view(spiral, years))
  for years in shown {
    for year in years {
      if not year.has_emergence() { paint_quiet_year(pen, spiral, year.number) }
    }
  }

  paint_milestones(pen, spiral, shown)
  for years in shown {
    for year in years {
      if not year.has_emergence() { continue }
      paint_swarm(pen, spiral, year, emphasis.featured, year.number <= history.size)
    }
  }

  if emphasis.followed is some(plan) {
    paint_frame(pen, spiral, plan.carry.year, "#f0c068", turn: 0.125)
    paint_frame(pen, spiral, plan.year, "#a5dd8a")
  }

  paint_marker(pen, spiral, spiral.now, "#f0c068")
  if emphasis.marked is some(year) and spiral.first_year() <= year <= spiral.final_year() {
    paint_marker(pen, spiral, F64(year), "#8fe3ff")
  }
}

fn paint_track(pen: Pen, spiral: Spiral, from: F64, to: F64, color: Str) {
  steps = ((to - from) / spiral.years_a_turn * 90.0).ceil().to_int_clamped(1, 9000)
  pen.stroke_style = color
  pen.line_width = 1.2
  pen.begin_path()
  for step in 0..=steps {
    (x, y) = spiral.point_of(mix(from, to, F64(step) / F64(steps)))
    pen.line_to(x, y)
  }

  pen.stroke()
}

fn paint_hand(pen: Pen, spiral: Spiral, year: Int) {
  (x, y) = spiral.point_of(spiral.now)
  pen.stroke_style = "rgb(241 233 214 / 0.55)"
  pen.line_width = 1.2
  line(pen, center, center, x, y)
  pen.fill_style = "#0c1517"
  disc(pen, center, center, inner_radius - 20.0)
  ring(pen, center, center, inner_radius - 20.0)
  pen.fill_style = pale_ink
  pen.font = "26px Palatino, 'Liberation Serif', serif"
  label(pen, "{year}", center, center + 2.0)
}

fn in_view(spiral: Spiral, years: [Year]) -> [Year] {
  from = years.partition_point(year => year.number < spiral.first_year())
  years[from..years.partition_point(year => year.number <= spiral.final_year())]
}

fn paint_quiet_year(pen: Pen, spiral: Spiral, year: Int) {
  (x, y) = spiral.point_of(F64(year))
  pen.fill_style = "rgb(169 181 172 / 0.4)"
  disc(pen, x, y, min(spiral.room_at(F64(year)) * 0.2, 1.5))
}

fn paint_swarm(pen: Pen, spiral: Spiral, year: Year, featured: Cycle?, is_past: Bool) {
  (x, y) = spiral.point_of(F64(year.number))
  room = spiral.room_at(F64(year.number))
  swarms = year.summers.flat_map(summer => summer.emerged)
  radius = room * mix(0.5, fullest_bead, min(F64(headcount(swarms)) / 40_000.0, 1.0).sqrt())
  cycles = cycles_of(swarms)
  is_featured = featured is none or cycles.any(cycle => cycle == featured)
  pen.save()
  pen.translate(x, y)
  pen.global_alpha = if is_featured { 1.0 } else { 0.2 }
  paint_bead(pen, cycles, radius, is_past)
  if year.summers.any(summer => summer.is_collision()) {
    pen.stroke_style = "white"
    pen.line_width = ring_width(room)
    ring(pen, 0.0, 0.0, radius + ring_gap(room))
  }

  pen.restore()
}

fn ring_width(room: F64) -> F64 { 0.6 + room * 0.12 }

fn ring_gap(room: F64) -> F64 { 0.6 + room * 0.16 }

// A year that is still to come is hollow.
fn paint_bead(pen: Pen, cycles: [Cycle], radius: F64, is_past: Bool) {
  for at, cycle in cycles {
    pen.fill_style = color_of(cycle)
    paint_slice(pen, radius, at, cycles.size)
  }

  if not is_past {
    pen.fill_style = paper
    disc(pen, 0.0, 0.0, radius * if cycles.size == 1 and radius > 6.5 { 0.82 } else { 0.6 })
  }

  if cycles is [only] and radius > 6.5 {
    pen.fill_style = if is_past { dark_ink } else { color_of(only) }

    // A browser caches letters by their size, so whole sizes are much quicker to draw.
    pixels = (radius * if only < 10 { 1.4 } else { 1.1 }).to_int_clamped(7, 12)
    pen.font = "bold {pixels}px system-ui, sans-serif"
    label(pen, "{only}", 0.0, 0.5)
  }
}

fn paint_slice(pen: Pen, radius: F64, at: Int, of: Int) {
  start = tau * (F64(at) / F64(of) - 0.25)
  pen.begin_path()
  pen.move_to(0, 0)
  pen.arc(0, 0, radius, start, start + tau / F64(of))
  pen.fill()
}

// Numbers every tenth year, or every hundredth if the turns are close together.
fn paint_milestones(pen: Pen, spiral: Spiral, shown: [[Year]]) {
  pen.fill_style = "#c5cfc6"
  pen.stroke_style = paper
  pen.line_width = 3
  pen.text_align = :center
  pen.text_baseline = :middle
  if spiral.span < 300.0 {
    pen.font = "italic 11px Palatino, 'Liberation Serif', serif"
    for year in spiral.first_year()..=spiral.final_year() {
      if year % 10 != 0 { continue }
      (x, y) = spiral.point_of(F64(year), outward: -spiral.pitch() / 2.0)
      paint_number(pen, year, x, y)
    }
  } else {
    pen.font = centuries.font
    for century in century_labels(spiral, shown) {
      paint_number(pen, century.year, century.patch.x, century.patch.y + 0.5)
    }
  }
}

fn paint_number(pen: Pen, year: Int, x: F64, y: F64) {
  pen.stroke_text("{year}", x, y)
  pen.fill_text("{year}", x, y)
}

// They keep clear of each bead at its largest, of any ring round it, and of this year's marker.
fn century_labels(spiral: Spiral, shown: [[Year]]) -> List<Label> {
  var taken = [square_at(spiral, spiral.now, spiral.room_at(spiral.now) + 5.0)].list()
  for years in shown {
    for year in years {
      if not year.has_emergence() { continue }
      room = spiral.room_at(F64(year.number))
      is_ringed = year.summers.any(summer => summer.is_collision())
      rim = if is_ringed { ring_gap(room) + ring_width(room) / 2.0 } else { 0.0 }
      taken.push(square_at(spiral, F64(year.number), room * fullest_bead + rim))
    }
  }

  centuries.labels(spiral, taken)
}

fn square_at(spiral: Spiral, year: F64, reach: F64) -> Patch {
  (x, y) = spiral.point_of(year)
  Patch { x, y, width: 2.0 * reach, height: 2.0 * reach }
}

// Four ticks, like a gunsight, so that it can't be taken for a collision's ring.
fn paint_marker(pen: Pen, spiral: Spiral, year: F64, color: Str) {
  (x, y) = spiral.point_of(year)
  gap = spiral.room_at(year) + 1.0
  pen.stroke_style = color
  pen.line_width = 2
  for corner in 0..4 {
    angle = spiral.angle_of(year) + tau * (F64(corner) + 0.5) / 4.0
    (dx, dy) = (angle.cos(), angle.sin())
    line(pen, x + gap * dx, y + gap * dy, x + (gap + 5.0) * dx, y + (gap + 5.0) * dy)
  }
}

// A square round a year's bead, which an eighth of a turn makes a diamond.
fn paint_frame(pen: Pen, spiral: Spiral, year: Int, color: Str, turn: F64 = 0.0) {
  if not (spiral.first_year() <= year <= spiral.final_year()) { return }
  (x, y) = spiral.point_of(F64(year))
  half = spiral.room_at(F64(year)) + 3.0
  pen.save()
  pen.translate(x, y)
  pen.rotate(tau * turn)
  pen.stroke_style = color
  pen.line_width = 2.5
  pen.stroke_rect(-half, -half, 2.0 * half, 2.0 * half)
  pen.restore()
}
