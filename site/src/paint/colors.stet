// Each cycle has one color, in every picture and label.
import ../rules/brood { Cycle }

pub table color_of(cycle: Cycle) -> Literal {
  2  => "#b8c4c9"
  3  => "#9bdb6e"
  4  => "#5ec8e5"
  5  => "#f7d154"
  6  => "#4fd1a5"
  7  => "#f99cc0"
  8  => "#a5a6fa"
  9  => "#f0a968"
  10 => "#cfdc72"
  11 => "#c983ff"
  12 => "#66a3f2"
  13 => "#ff8347"
  14 => "#d9b99b"
  15 => "#94e8e2"
  16 => "#ec7ad6"
  17 => "#ff6078"
  18 => "#a3b18a"
  19 => "#fff3d6"
}

// For a number that is written on one of those colors.
pub const dark_ink = "#1a1410"
pub const pale_ink = "#f1e9d6"
