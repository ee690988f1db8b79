// Checks that a footprint is cut off at an edge that doesn't wrap, and comes back in over one that
// does.

import math { tau }
import random

import fallen { Outline, Placement, Window, Wrap }
import ./helpers/pictures { footprint_picture, pixels_of, pixels_where }
import ./helpers/shapes { square_ring }
import ./models/copies { random_shape }

test "a shape centered outside the window is cut to it" {
  outline = Outline.polygon(square_ring(1.0))
  expect footprint_picture(outline, Placement { x: -1.0, y: 4.0, size: 3.0 }, 3, 3) == "... ##. ##."
  expect footprint_picture(outline, Placement { x: 1e11, y: -1e11, size: 7e11 }, 2, 2) == "## ##"
  expect footprint_picture(outline, Placement { x: each(-1e308, 1e308), y: 1.0 }, 2, 2) == ".. .."
}

test "a shape has the same pixels in the far corner of the largest windows" {
  window = Window(10, 8)
  vast = each(Window(65_537, 65_535), Window(500_000_000, 8), Window(10, 400_000_000))
  outline = each(Outline.disc(), Outline.polygon([(1.0, 0.0), (-0.5, 1.0), (-0.5, -1.0)]))
  (dx, dy) = (vast.width - window.width, vast.height - window.height)
  near = Placement { x: 8.25, y: 6.0, size: 4.0 }
  far = Placement { ..near, x: near.x + F64(dx), y: near.y + F64(dy) }
  expect pixels_of(outline.footprint(far, vast))
    == pixels_of(outline.footprint(near, window)).map(((y, x)) => (y + dy, x + dx))
}

test "a footprint has each pixel that any copy is over, once and in order" (seed: u32) {
  var rng = random.new(seed)
  for wrap in Wrap.all {
    small = Window(rng.between(1, 10), rng.between(1, 8))
    shape = random_shape(edit rng, small, wrap)
    spans = shape.outline().footprint(shape.placement(), small, wrap)
    expect pixels_of(spans)
      == pixels_where(small, (x, y) => not shape.offsets(small, wrap, x, y).is_empty())
    expect spans.all(span => span.size() > 0)
    for i in 1..spans.size {
      expect spans[i - 1].y < spans[i].y or spans[i - 1].end < spans[i].start
    }
  }
}

test "a turned shape's footprint is what its copies have between them" (seed: u32) {
  var rng = random.new(seed)
  window = Window(8, 6)
  outline = Outline.polygon([(1.0, 0.0), (-0.6, 0.7), (-0.1, 0.0), (-0.4, -0.8)])
  (x, y) = (24.0 * rng.float() - 8.0, 18.0 * rng.float() - 6.0)
  placement = Placement { x, y, size: 0.5 + 5.5 * rng.float(), angle: tau * rng.float() }
  var pixels = Set<(Int, Int)>()
  for i in -2..=2 {
    for j in -2..=2 {
      moved = Placement { ..placement, x: x + F64(8 * i), y: y + F64(6 * j) }
      pixels.extend(pixels_of(outline.footprint(moved, window)))
    }
  }

  expect pixels_of(outline.footprint(placement, window, :both)) == pixels.keys().sorted()
}

// The float 1e308 is a whole number, which leaves 3 when it's divided by 7.
test "a center may be as far away as a float goes" {
  (far, near) = each((1e308, 3.0), (-1e308, 4.0), (-1e-300, 0.0))
  footprints = [far, near].map(at => {
    Outline.disc().footprint(Placement { x: at, y: at, size: 2.0 }, Window(7, 7), :both)
  })

  expect footprints[0] == footprints[1] and pixels_of(footprints[0]).size == 12
}

test "a shape crosses the edges of the largest windows" {
  vast = each(Window(65_537, 65_535), Window((1 << 31) - 1, 2), Window(2, (1 << 31) - 1))
  (right, bottom) = (vast.width - 1, vast.height - 1)
  spans = Outline.disc().footprint(Placement { x: -0.125, y: -0.125 }, vast, :both)
  expect pixels_of(spans) == [(0, 0), (0, right), (bottom, 0), (bottom, right)]
}
