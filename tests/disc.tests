// Checks which pixels a disc is over. It has none of its rim, and so isn't lopsided.

import math { tau }
import random { Rng }

import fallen { Outline, Pile, Placement, Span, Window, Wrap }
import ./helpers/pictures { footprint_picture, pixels_of, pixels_where }
import ./helpers/steps {
  center_of, grid, half_pixel, is_within_a_step, point_in_grid, spans_where, stepped,
  steps_per_pixel, steps_to_pixels,
}
import ./models/exact { is_in_disc }

test "a disc's size is its radius" {
  placement = Placement { x: 2.5, y: 2.5, size: 2.4 }
  expect footprint_picture(Outline.disc(), placement, 5, 5) == ".###. ##### ##### ##### .###."
}

test "a disc has the pixels whose centers are within its radius" (seed: u32) {
  var rng = random.new(seed)
  (x, y, size) = (20.0 * rng.float() - 4.0, 20.0 * rng.float() - 4.0, 0.1 + 9.0 * rng.float())
  window = Window(12, 11)
  expected = pixels_where(window, (i, j) => (F64(i) + 0.5 - x).hypot(F64(j) + 0.5 - y) < size)
  expect pixels_of(Outline.disc().footprint(Placement { x, y, size }, window)) == expected
}

// Twelve centers are exactly on this rim.
test "a center on a disc's rim is outside it, all the way around" {
  rows = footprint_picture(Outline.disc(), Placement { x: 5.5, y: 5.5, size: 5.0 }, 11, 11)
    .split(' ')
    .list()
  expect rows == [
    "...........",
    "...#####...",
    "..#######..",
    ".#########.",
    ".#########.",
    ".#########.",
    ".#########.",
    ".#########.",
    "..#######..",
    "...#####...",
    "...........",
  ]
}

test "a disc shows only the pixels whose centers are inside its rim" {
  (y, size, area) = each(
    (30.5, 1.0, 1),
    (30.5, 2.0, 9),
    (30.5, 5.0, 69),
    (30.5, 5.001, 81),
    (30.5, 13.0, 517),
    (30.0, 2.5, 16),
  )

  var pile = Pile<Int>(Window(61, 61))
  pile.place(Outline.disc(), Placement { x: 30.5, y, size }, 0)
  expect pile.layers[0].visible_area() == area
}

test "a disc whose rim just touches two centers is missed" {
  var pile = Pile<Int>(Window(61, 61))
  expect pile.place(Outline.disc(), Placement { x: 31.0, y: 30.5, size: 0.5 }, 0) == :missed
}

test "a disc that wraps has none of its rim, in its owners or its texture" {
  var pile = Pile<Int>(Window(16, 16), :both)
  pile.place(Outline.disc(), Placement { x: 0.5, y: 0.5, size: 5.0 }, 0)
  expect pile.layers[0].fragments.map(fragment => fragment.area()) == [69]
  expect pile.owner(4, 2) == 0 and pile.owner(12, 2) == 0
  for (x, y) in [(5, 0), (11, 0), (4, 3), (12, 3)] {
    expect pile.owner(x, y) is none and pile.to_outline(0, x, y) is none
  }
}

fn disc_footprint(x: Int, y: Int, radius: Int) -> List<Span> {
  placement = Placement {
    x: steps_to_pixels(x),
    y: steps_to_pixels(y),
    size: steps_to_pixels(radius),
  }

  Outline.disc().footprint(placement, grid)
}

test "every small disc on half pixels agrees with exact arithmetic, even on ties" {
  radius = half_pixel * each(1..=13)
  for i in -4..25 {
    for j in -4..21 {
      (cx, cy) = (half_pixel * i, half_pixel * j)
      expect disc_footprint(cx, cy, radius)
        == spans_where((x, y) => is_in_disc(radius, x - cx, y - cy))
    }
  }
}

// Each offset is 5 units long, so the rim runs exactly through the center of pixel (4, 4).
test "a disc of any size has none of its rim" {
  unit = steps_per_pixel * 10.pow(each(0..=11))
  (dx, dy) = each((5, 0), (4, 3), (3, -4), (0, 5), (0, -5), (-3, 4), (-4, -3), (-5, 0))
  spans = disc_footprint(center_of(4) - dx * unit, center_of(4) - dy * unit, 5 * unit)
  expect not pixels_of(spans).has((4, 4))
}

test "the rim of a disc of any size is right to a thousandth of a pixel" (seed: u32) {
  var rng = random.new(seed)
  for digits in 0..=12 {
    most = steps_per_pixel * 10.pow(digits)
    radius = rng.between(most / 10, most)
    (cx, cy) = stepped(point_in_grid(edit rng), radius, tau * rng.float())
    expect is_within_a_step(disc_footprint(cx, cy, radius), (x, y) => {
      is_in_disc(radius, x - cx, y - cy)
    })
  }
}

// Lengths here are in half pixels. In a direction that doesn't wrap, the disc is inside the window.
test "a disc on whole or half pixels is its own mirror image, both ways" (seed: u32) {
  var rng = random.new(seed)
  wrap = each(Wrap.all)
  radius = rng.between(1, 40)
  (width, cx) = length_and_center(edit rng, radius, wrap.is_across)
  (height, cy) = length_and_center(edit rng, radius, wrap.is_down)
  var pile = Pile<Int>(Window(width, height), wrap)
  pile.place(Outline.disc(), placement_in_halves(cx, cy, radius), 0)
  for y in 0..height {
    for x in 0..width {
      expect pile.owner(cx - 1 - x, y) == pile.owner(x, y)
      expect pile.owner(x, cy - 1 - y) == pile.owner(x, y)
    }
  }
}

fn length_and_center(edit rng: Rng, radius: Int, wraps: Bool) -> (Int, Int) {
  if wraps {
    return (rng.between(radius.ceil_div(2), radius + 3), rng.between(-99, 99))
  }

  length = radius + rng.between(0, 3)
  (length, rng.between(radius, 2 * length - radius))
}

fn placement_in_halves(x: Int, y: Int, radius: Int) -> Placement {
  Placement { x: F64(x) / 2.0, y: F64(y) / 2.0, size: F64(radius) / 2.0 }
}

// The far end of a window is where a float has the fewest digits to spare. Each radius is the long
// side of many right triangles, so its rim runs through many centers.
test "a disc is its own mirror image at the far end of the largest window that holds it" {
  radius = each(5, 25, 65, 1105, 32_045) * each(1, 2)
  height = radius + 2
  window = Window(((1 << 32) - 1) / height, height)
  (cx, cy) = (2 * window.width - radius - each(0, 1), radius + each(0, 1))
  spans = Outline.disc().footprint(placement_in_halves(cx, cy, radius), window)
  expect not spans.is_empty() and spans.all(span => span.start + span.end == cx)
  expect spans.reversed().map(span => Span { ..span, y: cy - 1 - span.y }) == spans
}
