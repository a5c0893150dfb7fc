// Which page of the keeper's notebook is open.
import ../rules/forest { Site }

pub type Leaf = grove | cycles | honors

pub var leaf = Leaf.grove
pub var site: Site = 0

pub fn turn_to(chosen: Leaf) { @leaf = chosen }

pub fn open_grove(chosen: Site) { (@leaf, @site) = (:grove, chosen) }
