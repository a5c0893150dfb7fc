// "Pause for news": the years stop in one that has news, and wait there long enough to be noticed.
import ./clock
import ./keeper

// How long news is safe from a press that was made before it could be seen.
const time_to_notice = 500ms

pub var is_on = true

// When the years passed into this one. It's none after a reload, or any other change to the game.
var arrived_at: MonotonicTime? = none

pub live has_news_to_stop_for = @is_on and not keeper.news.is_empty()

// Whatever has just happened, the years aren't left running in one that has news to stop for.
tested claim if clock.is_running and @is_on { keeper.news.is_empty() }

pub fn toggle() {
  @is_on = not @is_on
  stop_for_any_news()
}

pub fn stop_for_any_news() {
  if @has_news_to_stop_for { clock.pause() }
}

// A new year starts the wait, and any other change to the game ends it.
pub fn note_change(is_new_year: Bool) {
  @arrived_at = if is_new_year { some(Clock.monotonic()) } else { none }
}

pub fn is_waiting() -> Bool {
  arrival = @arrived_at else return false
  @has_news_to_stop_for and Clock.monotonic() - arrival < time_to_notice
}
