// The clock that a moving picture runs on. It stands still for someone who has asked for less
// motion, and whatever would have glided then goes straight to its place.

pub type Motion { pub readonly seconds: F64, gap: F64, last_frame: F64?, is_reduced: Bool }

pub fn Motion.new() -> Motion {
  is_reduced = Window.matches_media("(prefers-reduced-motion: reduce)")
  Motion { seconds: 0.0, gap: 0.0, last_frame: none, is_reduced }
}

// `now` is a frame's time, in milliseconds.
pub fn Motion.tick(edit self, now: F64) {
  @gap = (now - (@last_frame else now)) / 1000.0
  @last_frame = now
  if not @is_reduced { @seconds += min(@gap, 0.1) }
}

// How much of its remaining way a glide goes in this frame. A higher rate is quicker.
pub fn Motion.part(self, rate: F64) -> F64 {
  if @is_reduced { 1.0 } else { 1.0 - (-rate * @gap).exp() }
}
