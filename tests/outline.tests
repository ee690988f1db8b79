import math { pi, tau }
import random

import fallen { Outline, Placement, Window }
import ./helpers/pictures { footprint_picture, pixels_of, pixels_where }
import ./helpers/shapes { origin, square_ring }
import ./models/exact { is_in_rings }

test "a center on a left or top side is inside, and one on a right or bottom side isn't" {
  outline = Outline.polygon(square_ring(1.0))
  expect footprint_picture(outline, Placement { x: 1.5, y: 1.5 }, 3, 3) == "##. ##. ..."
}

test "a ring inside another is a hole" {
  outline = Outline.of_rings([square_ring(2.0), square_ring(1.0)])
  expect footprint_picture(outline, Placement { x: 2.0, y: 2.0 }, 4, 4) == "#### #..# #..# ####"
}

test "each of several nested rings flips inside and outside, in any order" (seed: u32) {
  var rng = random.new(seed), rings = List.filled_by(5, i => square_ring(F64(i + 1)))
  rng.shuffle(edit rings)
  expect footprint_picture(Outline.of_rings(rings), Placement { x: 5.0, y: 0.5 }, 10, 1)
    == "#.#.##.#.#"
}

test "rings that enclose nothing don't affect the others" {
  nothing: List<List<(F64, F64)>> = [[], [(0.5, 0.5)], [(-3.0, -3.0), (3.0, 3.0)]]
  outline = Outline.of_rings(each(nothing + [square_ring(1.0)], [square_ring(1.0)] + nothing))
  expect footprint_picture(outline, Placement { x: 1.0, y: 1.0 }, 3, 3) == "##. ##. ..."
}

test "the reach is the distance to the farthest corner of any ring" {
  var rings = List.filled(4, square_ring(1.0))
  rings[each(0..4)][each(0..4)] = each((3.0, 4.0), (-4.0, 3.0), (0.0, -5.0), (-5.0, 0.0))
  expect Outline.of_rings(rings).reach == 5.0
}

test "a positive angle turns a shape clockwise" {
  pointing_right = Outline.polygon([(0.0, -0.2), (1.0, -0.2), (1.0, 0.2), (0.0, 0.2)])
  placement = Placement { x: 1.5, y: 1.0, size: 2.0, angle: pi / 2.0 }
  expect footprint_picture(pointing_right, placement, 3, 3) == "... .#. .#."
}

test "a shape centered outside the window is cut to it" {
  outline = Outline.polygon(square_ring(1.0))
  expect footprint_picture(outline, Placement { x: -1.0, y: 4.0, size: 3.0 }, 3, 3) == "... ##. ##."
  expect footprint_picture(outline, Placement { x: 1e11, y: -1e11, size: 7e11 }, 2, 2) == "## ##"
  expect footprint_picture(outline, Placement { x: each(-1e308, 1e308), y: 1.0 }, 2, 2) == ".. .."
}

// Corners on half pixels put many centers exactly on a side or a corner.
test "a footprint agrees with exact arithmetic, even on ties" (seed: u32) {
  var rng = random.new(seed)
  spread = rng.between(1, 16)
  halves = List.filled_by(rng.between(3, 9), _ => {
    (10 + rng.between(-spread, spread), 8 + rng.between(-spread, spread))
  })

  window = Window(10, 8)
  expected = pixels_where(window, (x, y) => is_in_rings([halves], 2 * x + 1, 2 * y + 1))
  outline = Outline.polygon(halves.map(((x, y)) => (F64(x) / 2.0, F64(y) / 2.0))) catch e {
    expect e is :no_area and expected.is_empty()
    return
  }

  spans = outline.footprint(origin, window)
  expect pixels_of(spans) == expected
  expect spans.all(span => span.size() > 0)
  for i in 1..spans.size {
    expect spans[i - 1].y < spans[i].y or spans[i - 1].end < spans[i].start
  }
}

test "a turned and scaled rectangle has the pixels that lie within its sides" (seed: u32) {
  var rng = random.new(seed)
  placement = Placement {
    x: 20.0 * rng.float() - 4.0,
    y: 20.0 * rng.float() - 4.0,
    size: 0.1 + 5.0 * rng.float(),
    angle: tau * rng.float(),
  }

  window = Window(12, 11)
  expected = pixels_where(window, (x, y) => {
    (dx, dy) = (F64(x) + 0.5 - placement.x, F64(y) + 0.5 - placement.y)
    distance = dx.hypot(dy) / placement.size
    bearing = dy.atan2(dx) - placement.angle
    -1.0 < distance * bearing.cos() < 3.0 and 0.0 < distance * bearing.sin() < 1.0
  })

  outline = Outline.polygon([(-1.0, 0.0), (3.0, 0.0), (3.0, 1.0), (-1.0, 1.0)])
  expect pixels_of(outline.footprint(placement, window)) == expected
  expect expected == pixels_where(window, (x, y) => {
    point = placement.to_outline(x, y)
    -1.0 < point.x < 3.0 and 0.0 < point.y < 1.0
  })
}

test "a disc's size is its radius" {
  placement = Placement { x: 2.5, y: 2.5, size: 2.4 }
  expect footprint_picture(Outline.disc(), placement, 5, 5) == ".###. ##### ##### ##### .###."
}

test "a disc has the pixels whose centers are within its radius" (seed: u32) {
  var rng = random.new(seed)
  (x, y, size) = (20.0 * rng.float() - 4.0, 20.0 * rng.float() - 4.0, 0.1 + 9.0 * rng.float())
  window = Window(12, 11)
  expected = pixels_where(window, (i, j) => (F64(i) + 0.5 - x).hypot(F64(j) + 0.5 - y) < size)
  expect pixels_of(Outline.disc().footprint(Placement { x, y, size }, window)) == expected
}

// Twelve centers are exactly on this rim.
test "a center on a disc's rim is outside it, all the way around" {
  rows = footprint_picture(Outline.disc(), Placement { x: 5.5, y: 5.5, size: 5.0 }, 11, 11)
    .split(' ')
    .list()
  expect rows == [
    "...........",
    "...#####...",
    "..#######..",
    ".#########.",
    ".#########.",
    ".#########.",
    ".#########.",
    ".#########.",
    "..#######..",
    "...#####...",
    "...........",
  ]
}

test "an outline's corners have to be finite" {
  bad = each(F64.nan(), F64.infinity(), -F64.infinity())
  expect Outline.polygon([(0.0, 0.0), (1.0, 0.0), (bad, 1.0)]) fails :bad_point
  expect Outline.of_rings([square_ring(1.0), square_ring(2.0), [(1.0, bad)]]) fails :bad_point
}
