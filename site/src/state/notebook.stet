// Which page of the keeper's notebook is open.
import ../rules/brood { Cycle }
import ../rules/forest { Site }

pub type Leaf = grove | cycles | honors | plans

pub var leaf = Leaf.grove
pub var site: Site = 0

// The cycle whose plans are listed.
pub var wanted: Cycle = 7

pub fn turn_to(chosen: Leaf) { @leaf = chosen }

pub fn open_grove(chosen: Site) { (@leaf, @site) = (:grove, chosen) }

pub fn open_plans(chosen: Cycle) { (@leaf, @wanted) = (:plans, chosen) }
