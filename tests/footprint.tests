// Compares footprints with exact arithmetic, for any number of rings and at every allowed size.

import math { tau }
import random { Rng }

import fallen { Outline, Placement, Span, Window }
import ./helpers/pictures { pixels_of, pixels_where }
import ./helpers/shapes { origin }
import ./models/exact { is_in_disc, is_in_rings }

const window = Window(10, 8)

// Lengths here are whole numbers of steps, so a float holds each of them exactly.
const steps_per_pixel = 1024
const half_pixel = steps_per_pixel / 2

fn steps_to_pixels(steps: Int) -> F64 { F64(steps) / F64(steps_per_pixel) }
fn center_of(pixel: Int) -> Int { pixel * steps_per_pixel + half_pixel }

fn disc_footprint(x: Int, y: Int, radius: Int) -> List<Span> {
  placement = Placement {
    x: steps_to_pixels(x),
    y: steps_to_pixels(y),
    size: steps_to_pixels(radius),
  }

  Outline.disc().footprint(placement, window)
}

fn outline_of(rings: [List<(Int, Int)>]) -> Outline {
  Outline.of_rings(
    rings.map(ring => ring.map(((x, y)) => (steps_to_pixels(x), steps_to_pixels(y))))
  )
}

// Makes the spans that a footprint should have: in reading order, and each as long as it can be.
fn spans_where(is_inside: fn(Int, Int) -> Bool) -> List<Span> {
  var spans = List<Span>()
  for (y, x) in pixels_where(window, (x, y) => is_inside(center_of(x), center_of(y))) {
    if edit spans.last() is some(last) and last.y == y and last.end == x {
      last.end += 1
    } else {
      spans.push(Span { y, start: x, end: x + 1 })
    }
  }

  spans
}

// Says that each pixel is right, or would be if its center were a step away.
fn is_within_a_step(spans: [Span], is_inside: fn(Int, Int) -> Bool) -> Bool {
  pixels = pixels_of(spans)
  pixels_where(window, (_, _) => true).all(((y, x)) => {
    [(0, 0), (-1, -1), (-1, 1), (1, -1), (1, 1)].any(((dx, dy)) => {
      is_inside(center_of(x) + dx, center_of(y) + dy) == pixels.has((y, x))
    })
  })
}

fn point_in_window(edit rng: Rng) -> (Int, Int) {
  (rng.below(window.width * steps_per_pixel), rng.below(window.height * steps_per_pixel))
}

fn moved(from: (Int, Int), distance: Int, bearing: F64) -> (Int, Int) {
  dx = (F64(distance) * bearing.cos()).round().to_int() else panic("the distance is an Int")
  dy = (F64(distance) * bearing.sin()).round().to_int() else panic("the distance is an Int")
  (from.0 + dx, from.1 + dy)
}

// Corners on half pixels put many centers exactly on a side or a corner.
test "every ring and every corner counts, however many there are" (seed: u32) {
  var rng = random.new(seed)
  for (ring_count, corner_count) in [(2, 4), (3, 3), (4, 5), (9, 3), (300, 3), (1, 1100)] {
    rings = List.filled_by(ring_count, _ => List.filled_by(corner_count, _ => {
      (half_pixel * rng.between(-6, 26), half_pixel * rng.between(-6, 22))
    }))

    expect outline_of(rings).footprint(origin, window)
      == spans_where((x, y) => is_in_rings(rings, x, y))
  }
}

test "every small disc on half pixels agrees with exact arithmetic, even on ties" {
  radius = half_pixel * each(1..=13)
  for i in -4..25 {
    for j in -4..21 {
      (cx, cy) = (half_pixel * i, half_pixel * j)
      expect disc_footprint(cx, cy, radius)
        == spans_where((x, y) => is_in_disc(radius, x - cx, y - cy))
    }
  }
}

// Each offset is 5 units long, so the rim runs exactly through the center of pixel (4, 4).
test "a disc of any size has none of its rim" {
  unit = steps_per_pixel * 10.pow(each(0..=11))
  (dx, dy) = each((5, 0), (4, 3), (3, -4), (0, 5), (0, -5), (-3, 4), (-4, -3), (-5, 0))
  spans = disc_footprint(center_of(4) - dx * unit, center_of(4) - dy * unit, 5 * unit)
  expect not pixels_of(spans).has((4, 4))
}

test "the rim of a disc of any size is right to a thousandth of a pixel" (seed: u32) {
  var rng = random.new(seed)
  for digits in 0..=12 {
    most = steps_per_pixel * 10.pow(digits)
    radius = rng.between(most / 10, most)
    (cx, cy) = moved(point_in_window(edit rng), radius, tau * rng.float())
    expect is_within_a_step(disc_footprint(cx, cy, radius), (x, y) => {
      is_in_disc(radius, x - cx, y - cy)
    })
  }
}

// One side of the triangle runs through the window.
test "the side of a polygon of any size is right to a thousandth of a pixel" (seed: u32) {
  var rng = random.new(seed)
  for digits in 0..=11 {
    length = 9 * steps_per_pixel * 10.pow(digits)
    (through, bearing) = (point_in_window(edit rng), tau * rng.float())
    ring: List<(Int, Int)> = [
      moved(through, rng.between(length / 10, length), bearing),
      moved(through, -rng.between(length / 10, length), bearing),
      moved(through, length, bearing + 1.0),
    ]

    spans = outline_of([ring]).footprint(origin, window)
    expect is_within_a_step(spans, (x, y) => is_in_rings([ring], x, y))
  }
}

test "a shape has the same pixels in the far corner of the largest windows" {
  vast = each(Window(65_537, 65_535), Window(500_000_000, 8), Window(10, 400_000_000))
  outline = each(Outline.disc(), Outline.polygon([(1.0, 0.0), (-0.5, 1.0), (-0.5, -1.0)]))
  (dx, dy) = (vast.width - window.width, vast.height - window.height)
  near = Placement { x: 8.25, y: 6.0, size: 4.0 }
  far = Placement { ..near, x: near.x + F64(dx), y: near.y + F64(dy) }
  expect pixels_of(outline.footprint(far, vast))
    == pixels_of(outline.footprint(near, window)).map(((y, x)) => (y + dy, x + dx))
}
