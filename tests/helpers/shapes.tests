// Simple shapes that many tests use.

import fallen { Kind, Outline, Placement, Sizes }

// This leaves an outline just where it was drawn.
pub const origin = Placement { x: 0.0, y: 0.0 }

pub fn box_ring(left: F64, top: F64, right: F64, bottom: F64) -> List<(F64, F64)> {
  [(left, top), (right, top), (right, bottom), (left, bottom)]
}

// The square is centered on (0, 0).
pub fn square_ring(half_side: F64) -> List<(F64, F64)> {
  box_ring(-half_side, -half_side, half_side, half_side)
}

pub fn box(left: Int, top: Int, right: Int, bottom: Int) -> Outline {
  Outline.polygon(box_ring(F64(left), F64(top), F64(right), F64(bottom)))
}

// Two kinds that suit a small window.
pub fn litter() -> List<Kind<Text>> {
  triangle = Outline.polygon([(1.0, 0.0), (-0.5, 0.8), (-0.5, -0.8)])
  [
    Kind { outline: Outline.disc(), payload: "disc", sizes: Sizes { smallest: 0.4, largest: 2.0 } },
    Kind { outline: triangle, payload: "shard", sizes: Sizes { smallest: 2.0, largest: 6.0 } },
  ]
}
