// Which page of the keeper's notebook is open.
import ../rules/forest { Site }

pub var site: Site = 0

pub fn open_grove(chosen: Site) { @site = chosen }
