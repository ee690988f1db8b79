// A model of shapes that repeat, which tries every nearby copy in exact arithmetic.
//
// Lengths are whole numbers of half pixels, which puts many centers exactly on a side or a rim.

import random { Rng }

import fallen { Outline, Placement, Window, Wrap }
import ./exact { is_in_disc, is_in_rings }

// It's a disc if it has no corners.
pub data Shape { x: Int, y: Int, radius: Int, corners: List<(Int, Int)> }

pub fn Shape.outline(self) -> Outline {
  if @corners.is_empty() { return Outline.disc() }
  Outline.polygon(@corners.map(((x, y)) => (F64(x), F64(y))))
}

pub fn Shape.placement(self) -> Placement {
  size = if @corners.is_empty() { F64(@radius) / 2.0 } else { 0.5 }
  Placement { x: F64(@x) / 2.0, y: F64(@y) / 2.0, size }
}

// Returns a pixel's offset from the center of each copy that's over it. The highest copies come
// first, from left to right.
pub fn Shape.offsets(self, window: Window, wrap: Wrap, x: Int, y: Int) -> List<(Int, Int)> {
  var offsets = List<(Int, Int)>()
  for cy in centers(@y, 2 * window.height, wrap is :down | :both) {
    for cx in centers(@x, 2 * window.width, wrap is :across | :both) {
      (dx, dy) = (2 * x + 1 - cx, 2 * y + 1 - cy)
      if is_in_disc(@radius, dx, dy) or is_in_rings([@corners], dx, dy) { offsets.push((dx, dy)) }
    }
  }

  offsets
}

fn centers(center: Int, period: Int, wraps: Bool) -> List<Int> {
  if not wraps { return [center] }
  List.filled_by(5, i => center.floor_mod(period) + (i - 2) * period)
}

// The shape may reach right up to the limit, and be centered far away in a direction that wraps.
pub fn random_shape(edit rng: Rng, window: Window, wrap: Wrap) -> Shape {
  limit = match wrap {
    :neither => 12
    :across => window.width
    :down => window.height
    :both => min(window.width, window.height)
  }

  reach = if rng.chance(0.2) { 2 * limit } else { rng.between(1, 2 * limit) }
  x = random_center(edit rng, window.width, wrap is :across | :both)
  y = random_center(edit rng, window.height, wrap is :down | :both)
  if rng.chance(0.3) { return Shape { x, y, radius: reach, corners: [] } }

  loop {
    corners = List
      .filled_by(rng.between(3, 9), _ => (rng.between(-reach, reach), rng.between(-reach, reach)))
      .filter(((dx, dy)) => dx * dx + dy * dy <= reach * reach)
    shape = Shape { x, y, radius: 0, corners }
    _ = shape.outline() catch :no_area { continue }
    if not corners.is_empty() { return shape }
  }
}

fn random_center(edit rng: Rng, length: Int, wraps: Bool) -> Int {
  spread = if wraps and rng.chance(0.3) { 1 << 52 } else { 4 }
  rng.between(-spread, 2 * length + spread)
}
