// The cycles that the forest has had, as a table and as buttons that wind the calendar.
import extra/data_table
import ../paint/colors { color_of }
import ../rules/brood { Cycle }
import ../state/almanac
import ../state/keeper
import ./badge { Badge }

const columns: List<data_table.Column> = [
  data_table.column("cycle", "Cycle"),
  data_table.column("waiting", "Alive now"),
  data_table.column("first_seen", "First seen"),
  data_table.column("last_swarm", "Latest swarm"),
  data_table.column("swarms", "Swarms"),
]

pub view CycleTable() {
  live table = data_table.table(keeper.ledger, lineage => "{lineage.cycle}", columns)

  <data_table.Table table={@table} label="Cycles" cards={false} class="ledger">
    view cell(lineage, field) {
      match field {
        "cycle" => <Badge cycle={lineage.cycle}/>
        "waiting" if lineage.is_living() => "{lineage.waiting.with_commas()}"
        "waiting" => <span class="muted">"died out"</span>
        "first_seen" => "year {lineage.first_seen}"
        "last_swarm" => if lineage.last_swarm is some(year) { "year {year}" } else { "none" }
        else => "{lineage.swarms.with_commas()}"
      }
    }
  </data_table.Table>
}

pub view Winders() {
  <div class="winders" role="group" aria-label="Wind the calendar to a cycle">
    <span class="muted">"Wind to"</span>
    for lineage in keeper.ledger key lineage.cycle {
      <Winder cycle={lineage.cycle} is_living={lineage.is_living()}/>
    }
  </div>
}

view Winder(cycle: Cycle, is_living: Bool) {
  <button
    class="plain"
    class.gone={not is_living}
    style.color={color_of(cycle)}
    aria-label="Wind to the {cycle}s{if is_living { "" } else { ", which died out" }}"
    aria-pressed={almanac.wound_to == cycle}
    on.click={almanac.wind_to(cycle)}
  >
    <span>"{cycle}"</span>
  </button>
}
