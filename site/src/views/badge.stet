// A cycle's number on its color.
import ../paint/colors { color_of }
import ../rules/brood { Cycle }

pub view Badge(cycle: Cycle) {
  <span class="cycle-badge" style.background-color={color_of(cycle)}>"{cycle}"</span>
}

// Several of them, with a plus between those that come up together.
pub view Badges(cycles: List<Cycle>, joined_by: Str = " + ") {
  <span class="cycle-badges">
    for at, cycle in cycles key at {
      if at > 0 { {joined_by} }
      <Badge cycle={cycle}/>
    }
  </span>
}
