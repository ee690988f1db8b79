import random

import /tests/models/exact
import /tests/helpers/pictures { pixels_of }
import ./geometry { ring_edges }

const region = Region { left: -6, top: -5, right: 3, bottom: 2 }

// The test is given each pixel's center, in half pixels.
fn pixels_inside(is_inside: fn(Int, Int) -> Bool) -> List<(Int, Int)> {
  var pixels = List<(Int, Int)>()
  for y in region.top..region.bottom {
    for x in region.left..region.right {
      if is_inside(2 * x + 1, 2 * y + 1) { pixels.push((y, x)) }
    }
  }

  pixels
}

fn from_halves(x: Int, y: Int) -> Point { Point { x: F64(x) / 2.0, y: F64(y) / 2.0 } }

test "a polygon is exact above and left of the origin, even on ties" (seed: u32) {
  var rng = random.new(seed)
  ring = List.filled_by(rng.between(3, 9), _ => (rng.between(-16, 10), rng.between(-14, 8)))
  spans = polygon_spans(ring_edges(ring.map(((x, y)) => from_halves(x, y))), region)
  expect pixels_of(spans) == pixels_inside((x, y) => exact.is_in_rings([ring], x, y))
}

test "a disc is exact above and left of the origin, even on ties" (seed: u32) {
  var rng = random.new(seed)
  (cx, cy, radius) = (rng.between(-16, 10), rng.between(-14, 8), rng.between(1, 13))
  spans = disc_spans(from_halves(cx, cy), F64(radius) / 2.0, region)
  expect pixels_of(spans) == pixels_inside((x, y) => exact.is_in_disc(radius, x - cx, y - cy))
}
