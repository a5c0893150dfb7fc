// What will happen if the keeper does nothing more. It's found by playing the years on a copy of
// the forest, so it's exact.
import ./forest { Forest }
import ./game { Game, Year, a_year_on, last_year, played }

pub const years_foreseen = 140

// The forest after so many years in which the keeper does nothing.
pub spec fn left_alone(forest: Forest, years: Int) -> Forest? {
  decreases max(years, 0)

  if years <= 0 { return forest }
  (try a_year_on(try left_alone(forest, years - 1))).0
}

// The year that comes after those.
pub spec fn year_after(forest: Forest, years: Int) -> Year? {
  (try a_year_on(try left_alone(forest, years))).1
}

// These are the next 140 years of a forest that's left alone, or all that there are up to 1,000.
pub spec fn is_forecast(years: [Year], forest: Forest) -> Bool {
  years.size == max(0, min(140, 1000 - forest.year)) and every ahead, year in years {
    year.number == forest.year + ahead + 1
      and year.summers.size == 6
      and year_after(forest, ahead) == year
  }
}

// The years after this one, as far as can be seen.
pub fn forecast(take forest: Forest) -> List<Year> {
  claim is_forecast(result, old forest)

  var years = List<Year>()
  for number in forest.year + 1..=min(forest.year + years_foreseen, last_year) {
    invariant number == forest.year + 1 and forest.year == old forest.year + years.size
    invariant left_alone(old forest, years.size) == forest

    years.push(Year { number, summers: forest.pass_year() })
  }

  years
}

// The forecast is exact: in any game that goes on from this one with no more deeds, the years that
// come are the ones that were foreseen.
pub proof fn comes_true(now: Game, foreseen: [Year], later: Game) {
  require is_forecast(foreseen, now.forest)
  require later.entries == now.entries and later.forest.year >= now.forest.year
  claim every ahead in 0..min(foreseen.size, later.forest.year - now.forest.year) {
    later.history[now.forest.year + ahead] == foreseen[ahead]
  }

  goes_on_alone(now, later.forest.year)
}

pub proof fn goes_on_alone(now: Game, year: Int) {
  require year >= now.forest.year and played(now.entries, year) is not none
  decreases year - now.forest.year
  claim played(now.entries, year) is some(later)
    and left_alone(now.forest, year - now.forest.year) == later.forest
    and every ahead in 0..year - now.forest.year {
      year_after(now.forest, ahead) == later.history[now.forest.year + ahead]
    }

  if year > now.forest.year { goes_on_alone(now, year - 1) }
}
