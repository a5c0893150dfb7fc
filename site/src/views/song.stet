// The cicadas' song. Each cycle has its own note, and the longer it sleeps, the lower it sings.
import browser
import icons { Icon }
import ../rules/brood { Cycle, count_of_cycle, cycles_of }
import ../state/keeper

// A browser allows sound only after a press, so this is made when the sound is first turned on.
var audio: AudioContext? = none
var is_on = false

pub view SoundButton() {
  <button
    class="ghost icon"
    aria-label="Sound"
    data-tip="Sound"
    aria-pressed={@is_on}
    on.click={toggle()}
  >
    <Icon name={if @is_on { icons.volume_2 } else { icons.volume_off }}/>
  </button>
}

fn toggle() {
  if @audio is none and window.supports("AudioContext") { @audio = AudioContext() }
  @is_on = not @is_on
}

// When the years go quickly, some are skipped so that the songs don't pile up.
task sing_each_summer {
  run while @is_on

  context = @audio else return
  loop {
    year = keeper.game.year()
    swarms = keeper.game.this_year().summers.flat_map(summer => summer.emerged)
    for cycle in cycles_of(swarms) { sing(context, cycle, count_of_cycle(swarms, cycle)) }
    if not swarms.is_empty() { await sleep(250ms) }
    await until keeper.game.year() != year
  }
}

// The notes are from a pentatonic scale, so any collision is a chord.
const semitones: List<Int> = [0, 3, 5, 7, 10]

fn pitch_of(cycle: Cycle) -> F64 {
  step = 19 - cycle
  196.0 * (F64(step / 5 * 12 + semitones[step % 5]) / 12.0).exp2()
}

const song_seconds = 1.8

// A tone that swells, and then sags as it fades, with a rattle like that of a cicada's tymbals.
fn sing(context: AudioContext, cycle: Cycle, count: Int) {
  (start, end) = (context.current_time, context.current_time + song_seconds)
  tone = OscillatorNode(context, frequency: pitch_of(cycle), type: :triangle)
  tone.frequency.set_value_at_time(pitch_of(cycle), start + 1.0)
  tone.frequency.exponential_ramp_to_value_at_time(pitch_of(cycle) * 0.94, end)

  rattle = OscillatorNode(context, frequency: 46.0 - F64(cycle), type: :sawtooth)
  tymbal = GainNode(context, gain: 0.6)
  rattle.connect(tymbal.gain)

  volume = GainNode(context, gain: 0.0)
  volume.gain.set_value_at_time(0.0, start)
  volume.gain.linear_ramp_to_value_at_time(
    0.01 + 0.03 * min(F64(count) / 40_000.0, 1.0),
    start + 0.35,
  )
  volume.gain.linear_ramp_to_value_at_time(0.0, end)

  tone.connect(tymbal)
  tymbal.connect(volume)
  volume.connect(context.destination)
  for source in [tone, rattle] {
    source.start(start)
    source.stop(end)
  }
}
