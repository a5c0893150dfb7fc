// How the calendar is being looked at.
import ../paint/spiral { Reach }
import ../rules/brood { Cycle }

pub var reach = Reach.near
pub var wound_to: Cycle? = none

pub fn choose_reach(chosen: Reach) { @reach = chosen }

// Choosing the same cycle again unwinds it.
pub fn wind_to(cycle: Cycle) {
  @wound_to = if @wound_to == cycle { none } else { some(cycle) }
}

var hovered: Int? = none
pub var pinned: Int? = none

// The year that the page is telling about.
pub live marked = if @hovered is not none { @hovered } else { @pinned }

pub fn hover(year: Int?) { @hovered = year }

pub fn pin(year: Int?) { (@pinned, @hovered) = (year, none) }

pub fn unpin() { pin(none) }
