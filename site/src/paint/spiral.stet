// Where each year lies on the calendar, which winds clockwise from the middle outward.
import math { tau }
import ../rules/brood { Cycle }
import ../rules/game { last_year }
import ./brush { mix }

pub const size = 480.0
pub const center = 240.0
pub const inner_radius = 58.0
pub const outer_radius = 224.0

pub table Reach | label: Str   | years: Int | usual_turn: Int | longest_turn: Int {
  near          | "Near years" | 120        | 20              | 22
  whole         | "All 1,000"  | 1000       | 50              | 60
}

// The fields are fractional so that one spiral can glide into another. `hand` is the direction of
// the year `now`, in turns from the top.
pub data Spiral { now: F64, first: F64, span: F64, years_a_turn: F64, hand: F64 }

// If a turn is a whole number of cycles long, that cycle's years line up in spokes.
pub fn Spiral.new(year: Int, reach: Reach, wound_to: Cycle?) -> Spiral {
  turn = if wound_to is some(cycle) { reach.longest_turn / cycle * cycle } else { reach.usual_turn }
  Spiral {
    now: F64(year),
    first: F64((year - reach.years / 3).clamp(1, last_year - reach.years + 1)),
    span: F64(reach.years - 1),
    years_a_turn: F64(turn),
    hand: F64(year) / F64(turn),
  }
}

// Only the hand goes round as time passes. Winding pivots on the hand, so that it stays in view.
pub fn Spiral.glide_toward(edit self, goal: Spiral, part: F64) {
  now = approach(@now, goal.now, part)
  @hand += (now - @now) / @years_a_turn
  @now = now
  @first = approach(@first, goal.first, part)
  @span = approach(@span, goal.span, part)
  @years_a_turn = approach(@years_a_turn, goal.years_a_turn, part)
}

// It arrives in the end, so that a calendar at rest needn't be repainted.
fn approach(from: F64, to: F64, part: F64) -> F64 {
  if from.is_near(to, 0.002) { to } else { mix(from, to, part) }
}

pub fn Spiral.first_year(self) -> Int { @first.round().to_int_clamped(1, last_year) }

pub fn Spiral.final_year(self) -> Int { (@first + @span).round().to_int_clamped(1, last_year) }

pub fn Spiral.angle_of(self, year: F64) -> F64 {
  tau * (@hand + (year - @now) / @years_a_turn - 0.25)
}

pub fn Spiral.radius_of(self, year: F64) -> F64 {
  mix(inner_radius, outer_radius, (year - @first) / @span)
}

// `outward` moves the point that far off the track.
pub fn Spiral.point_of(self, year: F64, outward: F64 = 0.0) -> (F64, F64) {
  (radius, angle) = (@radius_of(year) + outward, @angle_of(year))
  (center + radius * angle.cos(), center + radius * angle.sin())
}

// The distance from one turn to the next.
pub fn Spiral.pitch(self) -> F64 { (outer_radius - inner_radius) * @years_a_turn / @span }

// The radius of the largest bead that would touch none of its neighbors.
pub fn Spiral.room_at(self, year: F64) -> F64 {
  min(@pitch(), tau * @radius_of(year) / @years_a_turn) / 2.0
}

// The year that is nearest to a point, or none if the point is off the spiral.
pub fn Spiral.year_at(self, x: F64, y: F64) -> Int? {
  var nearest: Int? = none, least = 24.0
  for year in @first_year()..=@final_year() {
    (year_x, year_y) = @point_of(F64(year))
    distance = (x - year_x).hypot(y - year_y)
    if distance < least { (nearest, least) = (some(year), distance) }
  }

  nearest
}
