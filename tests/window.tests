// Checks which sizes a window may have.

import fallen { Window }

test "a window has from 1 to 2^32 - 1 pixels" {
  most = (1 << 32) - 1
  expect [Window(65_537, 65_535), Window(most, 1), Window(1, most)].all(w => w.area() == most)
  (width, height) = each((0, 1), (1, 0), (-1, -1), (65_536, 65_536), (Int.max_value(), 2))
  expect Window(width, height) fails :bad_window
}
