// The honors, and how the keeper stands with each.
import icons { Icon }
import ../rules/honors { chorus_size }
import ../state/keeper

pub view HonorList() {
  <p class="muted">
    "A chorus is {chorus_size.with_commas()} of one cycle that survive the birds in one grove."
  </p>
  <ul class="honors">
    for standing in keeper.standings {
      <li class.earned={standing.is_earned}>
        <Icon name={if standing.is_earned { icons.award } else { icons.circle_dashed }}/>
        <div>
          <b>{standing.honor.title}</b>
          if standing.year is some(year) {
            <span class="when">
              if standing.is_earned {
                " earned in year {year}"
              } else {
                " on course for year {year}"
              }
            </span>
          }
          <small>{standing.honor.task}</small>
        </div>
      </li>
    }
  </ul>
}
