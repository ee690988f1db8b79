// Helpers for comparing footprints with exact arithmetic. Lengths are whole numbers of steps, so a
// float holds each of them exactly.

import random { Rng }

import fallen { Span, Window }
import ./pictures { pixels_of, pixels_where }

// The window that the footprints are in.
pub const grid = Window(10, 8)

pub const steps_per_pixel = 1024
pub const half_pixel = steps_per_pixel / 2

pub fn steps_to_pixels(steps: Int) -> F64 { F64(steps) / F64(steps_per_pixel) }
pub fn center_of(pixel: Int) -> Int { pixel * steps_per_pixel + half_pixel }

// Makes the spans that a footprint should have: in reading order, and each as long as it can be.
pub fn spans_where(is_inside: fn(Int, Int) -> Bool) -> List<Span> {
  var spans = List<Span>()
  for (y, x) in pixels_where(grid, (x, y) => is_inside(center_of(x), center_of(y))) {
    if edit spans.last() is some(last) and last.y == y and last.end == x {
      last.end += 1
    } else {
      spans.push(Span { y, start: x, end: x + 1 })
    }
  }

  spans
}

// Says that each pixel is right, or would be if its center were a step away.
pub fn is_within_a_step(spans: [Span], is_inside: fn(Int, Int) -> Bool) -> Bool {
  pixels = pixels_of(spans)
  pixels_where(grid, (_, _) => true).all(((y, x)) => {
    [(0, 0), (-1, -1), (-1, 1), (1, -1), (1, 1)].any(((dx, dy)) => {
      is_inside(center_of(x) + dx, center_of(y) + dy) == pixels.has((y, x))
    })
  })
}

pub fn point_in_grid(edit rng: Rng) -> (Int, Int) {
  (rng.below(grid.width * steps_per_pixel), rng.below(grid.height * steps_per_pixel))
}

pub fn stepped(from: (Int, Int), distance: Int, bearing: F64) -> (Int, Int) {
  dx = (F64(distance) * bearing.cos()).round().to_int() else panic("the distance is an Int")
  dy = (F64(distance) * bearing.sin()).round().to_int() else panic("the distance is an Int")
  (from.0 + dx, from.1 + dy)
}
