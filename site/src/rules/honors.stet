// What there is to aim for. Each honor is worked out from the history, so turning back the years
// takes back the honors that came in them.
import ./brood { Cycle, longest_cycle }
import ./game { Entry, Game, Year, last_year }

// A brood is a chorus if this many of it survive the birds in one grove.
pub const chorus_size = 10_000

pub table Honor | title: Str           | task: Str                       | cycle: Cycle? {
  sevens        | "A new song"         | "Raise a chorus of 7s."         | 7
  foster        | "Foster parent"      | "Carry a twig to another wood." | none
  planter       | "Shade for others"   | "Plant a wood in a clearing."   | none
  elevens       | "The patient ones"   | "Raise a chorus of 11s."        | 11
  thirteens     | "Outwait the birds"  | "Raise a chorus of 13s."        | 13
  seventeens    | "The long sleep"     | "Raise a chorus of 17s."        | 17
  nineteens     | "Longer than nature" | "Raise a chorus of 19s."        | 19
  four_primes   | "Four long broods"   | "Hear choruses of 11s, 13s, 17s and 19s within 19 years." | none
  great_year    | "The great year"     | "Hear choruses of 13s and 17s in the same summer." | none
  millennium    | "A thousand summers" | "Reach year 1,000 with cicadas still in the forest." | none
}

// `year` is when it was earned, or when it will be if the keeper does nothing more.
pub data Standing { key honor: Honor, year: Int?, is_earned: Bool }

data Chorus { year: Int, cycle: Cycle }

// In one of these years, which has that number, 10,000 of one brood of that cycle survive.
spec fn is_heard(years: [Year], number: Int, cycle: Cycle) -> Bool {
  any year in years {
    year.number == number and any summer in year.summers {
      any brood in summer.survivors { brood.cycle == cycle and brood.count >= 10_000 }
    }
  }
}

pub fn standings(game: Game, forecast: [Year]) -> List<Standing> {
  claim result.size == Honor.all.size
    and every at, standing in result { standing.honor == Honor.all[at] }

  // A chorus is dated with a year in which it's heard, and has no date only if it never is.
  claim every standing in result {
    if standing.honor.cycle is some(cycle) {
      if standing.year is some(year) {
        is_heard(game.history, year, cycle) or is_heard(forecast, year, cycle)
      } else {
        every year: Int {
          not is_heard(game.history, year, cycle) and not is_heard(forecast, year, cycle)
        }
      }
    }
  }

  // A chorus that has been heard stays earned, whatever is foreseen.
  claim every standing in result {
    every year: Int {
      if standing.honor.cycle is some(cycle) and is_heard(game.history, year, cycle) {
        standing.is_earned
      }
    }
  }

  // Nothing is earned before its year.
  claim every standing in result {
    standing.is_earned == (standing.year is some(year) and year <= game.year())
  }

  choruses = choruses_in(game.history) + choruses_in(forecast)
  Honor.all.map(honor => {
    year = match honor {
      :sevens | :elevens | :thirteens | :seventeens | :nineteens =>
        choruses.first_where(chorus => chorus.cycle == honor.cycle)?.year
      :foster => game.entries.first_where(entry => entry.deed is :carry(..))?.year
      :planter => game.entries.first_where(entry => entry.deed is :plant(_))?.year
      :four_primes => first_heard_together(choruses, [11, 13, 17, 19], within: longest_cycle)
      :great_year => first_heard_together(choruses, [13, 17], within: 1)
      :millennium => if lives_to_the_end(game, forecast) { some(last_year) } else { none }
    }

    Standing { honor, year, is_earned: year is some(when) and when <= game.year() }
  })
}

fn choruses_in(years: [Year]) -> List<Chorus> {
  claim every chorus: Chorus {
    result.has(chorus) == is_heard(years, chorus.year, chorus.cycle)
  }

  var choruses = List<Chorus>()
  for year in years {
    for summer in year.summers {
      for brood in summer.survivors {
        if brood.count >= chorus_size {
          choruses.push(Chorus { year: year.number, cycle: brood.cycle })
        }
      }
    }
  }

  choruses
}

// The first year that ends a stretch of `within` years in which each of these cycles was heard.
fn first_heard_together(choruses: [Chorus], cycles: [Cycle], within: Int = 1) -> Int? {
  var last_heard = Map<Cycle, Int>()
  for chorus in choruses {
    last_heard[chorus.cycle] = chorus.year
    if cycles.all(cycle => last_heard.get(cycle) is some(year) and chorus.year - year < within) {
      return chorus.year
    }
  }

  none
}

// Some egg has to be laid that isn't due until after the last year.
fn lives_to_the_end(game: Game, forecast: [Year]) -> Bool {
  game.forest.groves.any(grove => grove.broods.any(brood => brood.due() > last_year))
    or forecast.any(
      year => year.summers.any(summer => summer.clutches.any(clutch => clutch.due() > last_year))
    )
}
