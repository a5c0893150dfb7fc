// How the page names and counts things.
import ./rules/brood { Cycle }
import ./rules/collisions { Collision }
import ./rules/forest { Site }
import ./rules/game { last_year }
import ./rules/layings { Laying }
import ./rules/outlook { years_foreseen }
import ./rules/plans { Carry }
import ./rules/prospects { Fate }

const grove_names: List<Text> = [
  "Alder Hollow",
  "Beech Hill",
  "Chestnut Dell",
  "Dogwood Bend",
  "Elm Ridge",
  "Far Oaks",
]

pub fn grove_name(site: Site) -> Str { grove_names[site] }

// Such as "750", "2.3k" or "40k".
pub fn roughly(count: Int) -> Text {
  if count < 1000 { return "{count}" }
  tenths = (count + 50) / 100
  if tenths < 100 and tenths % 10 != 0 {
    "{tenths / 10}.{tenths % 10}k"
  } else {
    "{(count + 500) / 1000}k"
  }
}

// Such as "3s, 4s and 7s".
pub fn listed(cycles: [Cycle]) -> Text {
  var names = cycles.map(cycle => "{cycle}s")
  last = names.pop() else return ""
  if names.is_empty() { last } else { "{names.join(", ")} and {last}" }
}

// A collision, as one of the broods in it sees it.
pub fn meeting(collision: Collision, own: Cycle) -> Text {
  others = listed(collision.cycles.filter(cycle => cycle != own))
  young = if collision.hybrids.is_empty() { "" } else { ", making {listed(collision.hybrids)}" }
  "Meets the {others} in year {collision.year}{young}."
}

pub fn next_eggs(laying: Laying) -> Text {
  which = if laying.is_first { "first" } else { "next" }
  "Their {which} eggs will be laid in {grove_name(laying.site)} in year {laying.year}."
}

// Such as "the 4s from Alder Hollow to Beech Hill".
pub fn route(carry: Carry) -> Text {
  "the {carry.cycle}s from {grove_name(carry.from)} to {grove_name(carry.to)}"
}

pub fn fate(end: Fate, this_year: Int) -> Text {
  match end {
    :lasts if this_year + years_foreseen >= last_year => "Lasts to the end."
    :lasts => "Lasts past year {this_year + years_foreseen}."
    :eaten(year) | :no_twigs(year) | :fades(year) if not end.is_near(this_year) =>
      "Lasts until year {year}."
    :eaten(year) => "Eaten up in year {year}."
    :no_twigs(year) => "Finds no twigs in year {year}."
    :fades(year) => "Dies out in year {year}."
  }
}

pub fn distance(years_ahead: Int) -> Text {
  if years_ahead == 0 { return "this year" }
  span = years_ahead.abs().with_noun("year", "years")
  if years_ahead > 0 { "in {span}" } else { "{span} ago" }
}
