// Checks which pixels a polygon is over, for any number of rings and at every allowed size.

import math { pi, tau }
import random

import fallen { Outline, Placement, Window }
import ./helpers/pictures { footprint_picture, pixels_of, pixels_where }
import ./helpers/shapes { box_ring, origin, square_ring }
import ./helpers/steps {
  grid, half_pixel, is_within_a_step, point_in_grid, spans_where, stepped, steps_per_pixel,
  steps_to_pixels,
}
import ./models/exact { is_in_rings }

test "a center on a left or top side is inside, and one on a right or bottom side isn't" {
  outline = Outline.polygon(square_ring(1.0))
  expect footprint_picture(outline, Placement { x: 1.5, y: 1.5 }, 3, 3) == "##. ##. ..."
}

test "a box whose corners are on centers has those on its left and top sides" {
  outline = Outline.polygon(box_ring(0.5, 0.5, 2.5, 2.5))
  spans = outline.footprint(origin, Window(61, 61))
  expect pixels_of(spans) == [(0, 0), (0, 1), (1, 0), (1, 1)]
}

test "a ring inside another is a hole" {
  outline = Outline.of_rings([square_ring(2.0), square_ring(1.0)])
  expect footprint_picture(outline, Placement { x: 2.0, y: 2.0 }, 4, 4) == "#### #..# #..# ####"
}

test "each of several nested rings flips inside and outside, in any order" (seed: u32) {
  var rng = random.new(seed), rings = List.filled_by(5, i => square_ring(F64(i + 1)))
  rng.shuffle(edit rings)
  expect footprint_picture(Outline.of_rings(rings), Placement { x: 5.0, y: 0.5 }, 10, 1)
    == "#.#.##.#.#"
}

test "rings that enclose nothing don't affect the others" {
  nothing: List<List<(F64, F64)>> = [[], [(0.5, 0.5)], [(-3.0, -3.0), (3.0, 3.0)]]
  outline = Outline.of_rings(each(nothing + [square_ring(1.0)], [square_ring(1.0)] + nothing))
  expect footprint_picture(outline, Placement { x: 1.0, y: 1.0 }, 3, 3) == "##. ##. ..."
}

test "a positive angle turns a shape clockwise" {
  pointing_right = Outline.polygon([(0.0, -0.2), (1.0, -0.2), (1.0, 0.2), (0.0, 0.2)])
  placement = Placement { x: 1.5, y: 1.0, size: 2.0, angle: pi / 2.0 }
  expect footprint_picture(pointing_right, placement, 3, 3) == "... .#. .#."
}

test "a turned and scaled rectangle has the pixels that lie within its sides" (seed: u32) {
  var rng = random.new(seed)
  placement = Placement {
    x: 20.0 * rng.float() - 4.0,
    y: 20.0 * rng.float() - 4.0,
    size: 0.1 + 5.0 * rng.float(),
    angle: tau * rng.float(),
  }

  window = Window(12, 11)
  expected = pixels_where(window, (x, y) => {
    (dx, dy) = (F64(x) + 0.5 - placement.x, F64(y) + 0.5 - placement.y)
    distance = dx.hypot(dy) / placement.size
    bearing = dy.atan2(dx) - placement.angle
    -1.0 < distance * bearing.cos() < 3.0 and 0.0 < distance * bearing.sin() < 1.0
  })

  outline = Outline.polygon([(-1.0, 0.0), (3.0, 0.0), (3.0, 1.0), (-1.0, 1.0)])
  expect pixels_of(outline.footprint(placement, window)) == expected
  expect expected == pixels_where(window, (x, y) => {
    point = placement.to_outline(x, y)
    -1.0 < point.x < 3.0 and 0.0 < point.y < 1.0
  })
}

// Corners on half pixels put many centers exactly on a side or a corner.
test "a polygon agrees with exact arithmetic, even on ties" (seed: u32) {
  var rng = random.new(seed)
  spread = rng.between(1, 16)
  halves = List.filled_by(rng.between(3, 9), _ => {
    (10 + rng.between(-spread, spread), 8 + rng.between(-spread, spread))
  })

  window = Window(10, 8)
  expected = pixels_where(window, (x, y) => is_in_rings([halves], 2 * x + 1, 2 * y + 1))
  outline = Outline.polygon(halves.map(((x, y)) => (F64(x) / 2.0, F64(y) / 2.0))) catch e {
    expect e is :no_area and expected.is_empty()
    return
  }

  spans = outline.footprint(origin, window)
  expect pixels_of(spans) == expected
  expect spans.all(span => span.size() > 0)
  for i in 1..spans.size {
    expect spans[i - 1].y < spans[i].y or spans[i - 1].end < spans[i].start
  }
}

fn outline_of(rings: [List<(Int, Int)>]) -> Outline {
  Outline.of_rings(
    rings.map(ring => ring.map(((x, y)) => (steps_to_pixels(x), steps_to_pixels(y))))
  )
}

test "every ring and every corner counts, however many there are" (seed: u32) {
  var rng = random.new(seed)
  for (ring_count, corner_count) in [(2, 4), (3, 3), (4, 5), (9, 3), (300, 3), (1, 1100)] {
    rings = List.filled_by(ring_count, _ => List.filled_by(corner_count, _ => {
      (half_pixel * rng.between(-6, 26), half_pixel * rng.between(-6, 22))
    }))

    expect outline_of(rings).footprint(origin, grid)
      == spans_where((x, y) => is_in_rings(rings, x, y))
  }
}

// One side of the triangle runs through the window.
test "the side of a polygon of any size is right to a thousandth of a pixel" (seed: u32) {
  var rng = random.new(seed)
  for digits in 0..=11 {
    length = 9 * steps_per_pixel * 10.pow(digits)
    (through, bearing) = (point_in_grid(edit rng), tau * rng.float())
    ring: List<(Int, Int)> = [
      stepped(through, rng.between(length / 10, length), bearing),
      stepped(through, -rng.between(length / 10, length), bearing),
      stepped(through, length, bearing + 1.0),
    ]

    spans = outline_of([ring]).footprint(origin, grid)
    expect is_within_a_step(spans, (x, y) => is_in_rings([ring], x, y))
  }
}
