// Small helpers that every picture uses.
import browser
import math { tau }

pub type Pen = CanvasRenderingContext2D

// A number from 0 up to 1 that looks random, and is always the same for the same two seeds. It
// lets a picture be redrawn without remembering where each leaf was.
pub fn noise(seed: Int, salt: Int) -> F64 {
  wave = (F64(seed) * 12.9898 + F64(salt) * 78.233).sin() * 43758.5453
  wave - wave.floor()
}

pub fn mix(from: F64, to: F64, part: F64) -> F64 { from + (to - from) * part }

pub fn disc(pen: Pen, x: F64, y: F64, radius: F64) {
  pen.begin_path()
  pen.arc(x, y, radius, 0, tau)
  pen.fill()
}

pub fn ring(pen: Pen, x: F64, y: F64, radius: F64) {
  pen.begin_path()
  pen.arc(x, y, radius, 0, tau)
  pen.stroke()
}

pub fn oval(pen: Pen, x: F64, y: F64, across: F64, down: F64, turn: F64 = 0.0) {
  pen.begin_path()
  pen.ellipse(x, y, across, down, turn, 0, tau)
  pen.fill()
}

pub fn line(pen: Pen, from_x: F64, from_y: F64, to_x: F64, to_y: F64) {
  pen.begin_path()
  pen.move_to(from_x, from_y)
  pen.line_to(to_x, to_y)
  pen.stroke()
}

// Writes text that is centered on a point.
pub fn label(pen: Pen, text: Str, x: F64, y: F64) {
  pen.text_align = :center
  pen.text_baseline = :middle
  pen.fill_text(text, x, y)
}
