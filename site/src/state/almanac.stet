// How the calendar is being looked at.
import ../paint/spiral { Reach }
import ../rules/brood { Cycle }
import ./keeper

pub var reach = Reach.near
var chosen_cycle: Cycle? = none

// Turning back the years can leave the chosen cycle yet to be bred, with no button to unwind it.
pub live wound_to = keeper.ledger.first_where(lineage => lineage.cycle == @chosen_cycle)?.cycle

pub fn choose_reach(chosen: Reach) { @reach = chosen }

// Choosing the same cycle again unwinds it.
pub fn wind_to(cycle: Cycle) {
  @chosen_cycle = if @wound_to == cycle { none } else { some(cycle) }
}

var hovered: Int? = none
pub var pinned: Int? = none

// The year that the page is telling about.
pub live marked = if @hovered is not none { @hovered } else { @pinned }

pub fn hover(year: Int?) { @hovered = year }

pub fn pin(year: Int?) { (@pinned, @hovered) = (year, none) }

pub fn unpin() { pin(none) }
