// How the calendar is being looked at.
import ../paint/spiral { Reach }
import ../rules/brood { Cycle }

pub var reach = Reach.near
pub var wound_to: Cycle? = none

pub fn choose_reach(chosen: Reach) { @reach = chosen }

// Choosing the same cycle again unwinds it.
pub fn wind_to(cycle: Cycle) {
  @wound_to = if @wound_to == cycle { none } else { some(cycle) }
}
