// How the page names and counts things.
import ./rules/forest { Site }

const grove_names: List<Text> = [
  "Alder Hollow",
  "Beech Hill",
  "Chestnut Dell",
  "Dogwood Bend",
  "Elm Ridge",
  "Far Oaks",
]

pub fn grove_name(site: Site) -> Str { grove_names[site] }
