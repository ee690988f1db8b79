// Checks that an outline is refused exactly if it has no area, or its area is lost in rounding.

import math { tau }
import random { Rng }

import fallen { Outline }
import ./helpers/shapes { box_ring, square_ring }

test "an outline with no area is refused" {
  expect Outline.polygon([]) fails :no_area
  expect Outline.polygon([(0.0, 0.0), (0.0, 0.0), (0.0, 0.0)]) fails :no_area
  expect Outline.polygon([(0.0, 0.0), (1.0, 1.0)]) fails :no_area
  expect Outline.polygon([(0.1, 0.3), (0.2, 0.6), (0.7, 2.1)]) fails :no_area
  expect Outline.polygon([(0.0, 0.3), (1.0, 0.30000001), (3.0, 0.30000003)]) fails :no_area
  expect Outline.of_rings([square_ring(1.0), square_ring(1.0)]) fails :no_area
}

// The way back has an extra corner halfway along each side.
test "a long zigzag that's traced out and back is refused" {
  out = List.filled_by(2000, i => (F64(2 * i), [0.0, 4000.0][i % 2]))
  back = List.filled_by(3999, i => (F64(i), [0.0, 2000.0, 4000.0, 2000.0][i % 4])).reversed()
  expect Outline.polygon(out + back) fails :no_area
}

test "a bow tie, a sliver and an outline in odd units all have area" {
  expect Outline.polygon([(-1.0, -1.0), (1.0, -1.0), (-1.0, 1.0), (1.0, 1.0)]) succeeds
  expect Outline.polygon([(0.0, 0.0), (1.0, 1.0), (1.0, 1.000001)]) succeeds
  expect Outline.polygon(square_ring(each(1e-300, 1e300))) succeeds
}

// A regular pentagon's diagonals cross at the golden section.
test "a bow tie has area wherever it's pinched" {
  (half, height) = (0.8090169943749475, 0.9510565162951535)
  expect Outline.polygon([(-0.5, 0.0), (0.5, 0.0), (-half, height), (half, height)]) succeeds

  top = F64(each(1..100))
  bottom = 100.0 - top
  expect Outline.polygon([(-top, 0.0), (top, 0.0), (-bottom, 50.0), (bottom, 50.0)]) succeeds
}

// The bow tie is exactly as wide as the square at two heights, where they cancel.
test "an outline that's pinched shut twice has area" {
  (first, second) = (0.381966011250105, 0.707106781186548)
  (top, bottom) = (-first / (second - first), (1.0 - first) / (second - first))
  upright: List<(F64, F64)> = [(0.0, 0.0), (1.0, 0.0), (1.0, 1.0), (0.0, 1.0)]
  crossed: List<(F64, F64)> = [(top, 0.0), (1.0 - top, 0.0), (1.0 - bottom, 1.0), (bottom, 1.0)]
  expect Outline.of_rings([upright, crossed]) succeeds
}

test "an area is lost in rounding at about 10^-14 of the reach squared" {
  expect Outline.polygon([(0.0, 0.0), (1.0, 0.0), (1.0, 1e-13)]) succeeds
  expect Outline.polygon([(0.0, 0.0), (1.0, 0.0), (1.0, 1e-15)]) fails :no_area
}

// Its area is 77 times the least that counts.
test "a circle in a map's coordinates has area, however finely it's drawn" {
  count = each(8, 1000)
  corners = List.filled_by(count, i => {
    angle = tau * F64(i) / F64(count)
    (5e5 + 2.0 * angle.cos(), 4e6 + 2.0 * angle.sin())
  })

  expect Outline.polygon(corners) succeeds
}

// Returns a ring with the same sides, each cut into `pieces`.
fn subdivided(ring: [(F64, F64)], pieces: Int) -> List<(F64, F64)> {
  List.filled_by(ring.size * pieces, i => {
    (from, to) = (ring[i / pieces], ring[(i / pieces + 1) % ring.size])
    share = F64(i % pieces) / F64(pieces)
    (from.0 + share * (to.0 - from.0), from.1 + share * (to.1 - from.1))
  })
}

// Its corners are whole numbers. If there are many, they share a few rows, to keep tests quick.
fn scribble(edit rng: Rng, corners: Int) -> List<(F64, F64)> {
  columns = 10.pow(rng.between(0, 6))
  rows = if corners > 100 { rng.between(1, 3) } else { 10.pow(rng.between(0, 6)) }
  List.filled_by(corners, _ => {
    (F64(rng.between(-columns, columns)), F64(rng.between(-rows, rows) * (columns / rows + 1)))
  })
}

test "a ring that's traced twice has no area, wherever the corners are on its sides" (seed: u32) {
  var rng = random.new(seed)
  for corners in [3, 10, 100, 3000] {
    ring = scribble(edit rng, corners)
    again = subdivided(ring, rng.between(1, 4))
    expect Outline.of_rings([ring, again]) fails :no_area
  }
}

fn turned(ring: [(F64, F64)], angle: F64) -> List<(F64, F64)> {
  (cos, sin) = (angle.cos(), angle.sin())
  ring.map(((x, y)) => (x * cos - y * sin, x * sin + y * cos))
}

// The boxes reach about 1. They range from long and thin to small and far from their center.
test "the limit is on the whole area, however many corners or rings it has" (seed: u32) {
  var rng = random.new(seed)
  angle = if rng.chance(0.3) { 0.0 } else { tau * rng.float() }
  length = 0.1.powi(rng.between(0, 6))
  for (parts, pieces) in [(1, 1), (1, 100), (30, 1), (5, 5)] {
    for area in [3e-14, 3e-15] {
      step = length / F64(parts)
      rings = List.filled_by(parts, i => {
        top = 1.0 - step * F64(i + 1)
        subdivided(turned(box_ring(0.0, top, area / length, top + step), angle), pieces)
      })

      if area > 1e-14 {
        expect Outline.of_rings(rings) succeeds
      } else {
        expect Outline.of_rings(rings) fails :no_area
      }
    }
  }
}

// Returns a ring from y = 0 to 1 that has no width at any of some heights. Each side is a sum of
// some of the lines that pass through x = 0 at those heights, so there the sides meet in pairs.
fn pinched_at(edit rng: Rng, heights: [F64]) -> List<(F64, F64)> {
  var sides: List<(F64, F64)> = [(0.0, 0.0)]
  for height in heights {
    slope = 0.5 + rng.float()
    sides += sides.map(((top, bottom)) => (top - slope * height, bottom + slope * (1.0 - height)))
  }

  var ring = List<(F64, F64)>()
  for i, (top, bottom) in sides {
    ends = [(top, 0.0), (bottom, 1.0)]
    ring.extend([ends[i % 2], ends[1 - i % 2]])
  }

  ring
}

// These are the heights at which a program might think of measuring.
const likely_heights: List<F64> = [
  0.25,
  1.0 / 3.0,
  0.381966011250105,
  0.434294481903252,
  0.5,
  0.707106781186548,
  0.75,
]

test "an outline has area wherever it's pinched shut, unless it's given twice" (seed: u32) {
  var rng = random.new(seed)
  heights = likely_heights.filter(_ => rng.chance(0.7)) + [rng.float()]
  ring = pinched_at(edit rng, heights)
  expect Outline.polygon(ring) succeeds
  expect Outline.of_rings([ring, ring]) fails :no_area
}

// The sides cancel everywhere if, at each corner, an even number of them end along each line.
fn do_sides_cancel(rings: [List<(Int, Int)>]) -> Bool {
  var ends = Map<((Int, Int), (Int, Int)), Int>()
  for ring in rings {
    for i, from in ring {
      to = ring[(i + 1) % ring.size]
      if from == to { continue }
      (dx, dy) = (to.0 - from.0, to.1 - from.1)
      divisor = dx.gcd(dy) * if from < to { 1 } else { -1 }
      for end in [from, to] { ends.increment((end, (dx / divisor, dy / divisor))) }
    }
  }

  ends.all((_, count) => count % 2 == 0)
}

// On so small a grid, sides often overlap, meet at a point or lie flat.
test "an outline on a grid is refused exactly if all its sides cancel" (seed: u32) {
  var rng = random.new(seed)
  for _ in 0..50 {
    (columns, rows) = (rng.between(2, 4), rng.between(2, 4))
    var rings = List.filled_by(rng.between(1, 3), _ => {
      List.filled_by(rng.below(7), _ => (rng.below(columns) - 1, rng.below(rows) + 3))
    })

    if rng.chance(0.5) { rings.push(rings[0].reversed()) }
    corners = rings.map(ring => ring.map(((x, y)) => (F64(x), F64(y))))
    if do_sides_cancel(rings) {
      expect Outline.of_rings(corners) fails :no_area
    } else {
      expect Outline.of_rings(corners) succeeds
    }
  }
}
