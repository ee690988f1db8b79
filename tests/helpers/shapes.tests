// Simple shapes that many tests use.

import fallen { Outline, Placement }

// This leaves an outline just where it was drawn.
pub const origin = Placement { x: 0.0, y: 0.0 }

pub fn box_ring(left: F64, top: F64, right: F64, bottom: F64) -> List<(F64, F64)> {
  [(left, top), (right, top), (right, bottom), (left, bottom)]
}

// The square is centered on (0, 0).
pub fn square_ring(half_side: F64) -> List<(F64, F64)> {
  box_ring(-half_side, -half_side, half_side, half_side)
}

pub fn box(left: Int, top: Int, right: Int, bottom: Int) -> Outline {
  Outline.polygon(box_ring(F64(left), F64(top), F64(right), F64(bottom)))
}
