// Says what the keeper is holding, and lets them take only half of it.
import ../rules/brood { count_of_cycle }
import ../rules/mating { smallest_clutch }
import ../state/hand { Held }
import ../state/keeper
import ../words

pub view Carrying(twig: Held) {
  live eggs = count_of_cycle(keeper.game.forest.groves[twig.from].twigs(), twig.cycle)
  live carried = if hand.share == :all { @eggs } else { @eggs / 2 }

  <p class="carrying">
    "Carrying {@carried.with_commas()} eggs of the {twig.cycle}s from {words.grove_name(twig.from)}. "
    "Choose a wood for them."
  </p>
  <div class="segmented" role="group" aria-label="How many to carry">
    <button aria-pressed={hand.share == :all} on.click={hand.choose_share(:all)}>"All"</button>
    <button
      aria-pressed={hand.share == :half}
      disabled={@eggs / 2 < smallest_clutch}
      on.click={hand.choose_share(:half)}
    >
      "Half"
    </button>
  </div>
  <button on.click={hand.put_back()}>"Put it back"</button>
}
