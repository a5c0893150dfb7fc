// Lets the years run by themselves.
import ../rules/game { last_year }
import ./keeper
import ./pausing

pub table Pace | label: Str | years_a_second: F64 {
  slow         | "Slow"     | 1.5
  brisk        | "Brisk"    | 6.0
  swift        | "Swift"    | 24.0
}

pub var pace = Pace.slow

// The years are either running freely at the chosen pace, or hurrying to a certain one.
type Run = playing | hurrying_to(Int)

var run: Run? = none

pub live is_running = @run is not none
pub live speed = if @run is some(:hurrying_to(_)) { Pace.swift } else { @pace }

pub fn pause() { @run = none }

pub fn toggle() {
  if @is_running { pause() } else { start(:playing) }
}

// Returns false if that year has come already, or the press is dropped.
pub fn hurry_to(year: Int) -> ignorable Bool {
  year > keeper.game.year() and start(:hurrying_to(year))
}

pub fn step() {
  pause()
  keeper.pass_year()
}

pub fn hurry_to_next_emergence() {
  hurry_to(keeper.forecast.first_where(year => year.has_emergence())?.number else last_year)
}

pub fn choose_pace(chosen: Pace) { @pace = chosen }

// The first year passes at once, so that a press is always answered.
fn start(chosen: Run) -> ignorable Bool {
  @run = chosen
  tick()
}

fn tick() -> ignorable Bool {
  is_accepted = keeper.pass_year()
  has_arrived = @run is some(:hurrying_to(year)) and keeper.game.year() >= year
  if has_arrived or keeper.game.is_over() { pause() }
  pausing.stop_for_any_news()
  is_accepted
}

// It goes by frames, so the forest waits while its tab is hidden.
task let_years_pass {
  run while @is_running

  var last_frame = await Window.next_frame(), years_owed = 0.0
  loop {
    now = await Window.next_frame()
    years_owed += min(now - last_frame, 250.0) / 1000.0 * @speed.years_a_second
    last_frame = now
    while years_owed >= 1.0 and @is_running {
      years_owed -= 1.0
      tick()
    }
  }
}

// Each year is saved, and could be written over a move that's being made in another window.
task pause_when_left {
  loop {
    await Window.wait_for(["blur"])
    pause()
  }
}
