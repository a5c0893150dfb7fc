// A wood grows up, stands for a long time, and falls. Cicadas can lay only in its twigs.

pub const years_to_grow = 20
pub const lifespan = 220

// A grown wood has twigs for this many eggs a year.
pub const full_room = 40_000

pub data Wood { planted: Int }

// The first year in which it no longer stands.
pub fn Wood.falls(self) -> Int { @planted + lifespan }

// It gains twigs for 2,000 eggs in each of its first 20 years, and has none from the age of 220.
pub spec fn twigs_at(age: Int) -> Int {
  if 0 <= age < 220 { min(2000 * age, 40_000) } else { 0 }
}

pub fn Wood.room(self, year: Int) -> Size {
  claim result == twigs_at(year - @planted)

  if year >= @falls() { return 0 }
  full_room / years_to_grow * (year - @planted).clamp(0, years_to_grow)
}
