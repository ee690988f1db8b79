// Windows and runs of pixels. Column x counts from the left, and row y from the top.

import ./problem { Problem }

// Every layer owns a pixel, so within this limit the number of layers fits in a u32.
const max_area = (1 << 32) - 1

pub type Window { pub readonly width: Int, pub readonly height: Int }
  where 1 <= width <= max_area and 1 <= height <= max_area and width * height <= max_area

pub fn Window.new(width: Int, height: Int) -> Window fails Problem {
  if width < 1 or height < 1 or width > max_area / height { fail :bad_window }
  Window { width, height }
}

pub fn Window.area(self) -> Int { @width * @height }

// The pixels of row y from `start` up to, but not including, `end`.
pub data Span { y: Int, start: Int, end: Int }

pub fn Span.size(self) -> Int { @end - @start }
