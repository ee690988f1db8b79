// Checks by statistics that shapes fall as they were asked to, and as thickly on a window's edges
// and corners as on its middle.

import math { tau }
import random { Rng }

import fallen { Angles, Kind, Layer, Outline, Pile, Placement, Sizes, Window, Wrap }
import ./helpers/chance { is_likely }
import ./helpers/pictures { pixels_of }
import ./helpers/shapes { box_ring, litter }

// Returns the layers that come of dropping shapes one at a time, each on bare ground.
fn lone_layers(kinds: [Kind<Int>], window: Window, drops: Int) -> List<Layer<Int>> {
  var rng = random.new(1), layers = List<Layer<Int>>()
  for _ in 0..drops {
    var pile = Pile<Int>(window)
    pile.cover(kinds, edit rng, max_drops: 1) catch :out_of_drops {}
    layers.extend(pile.layers)
  }

  layers
}

const dot = Kind {
  outline: Outline.disc(),
  payload: 0,
  sizes: Sizes { smallest: 1.0, largest: 2.0 },
}

test "by default a kind has a full turn, a weight of 1 and sizes that are equally likely" {
  expect dot.angles == Angles { least: 0.0, most: tau } and Angles {} == dot.angles
  expect dot.weight == 1.0 and dot.sizes.falloff == 0.0
}

test "each kind's angles are spread evenly over its own range" {
  ranges = [(1.0, 1.5), (0.0, tau), (-9.0, -2.0), (20.0, 40.0)]
  kinds = List.filled_by(ranges.size, i => {
    Kind { ..dot, payload: i, angles: Angles { least: ranges[i].0, most: ranges[i].1 } }
  })

  layers = lone_layers(kinds, Window(4, 4), 8000)
  for i, (least, most) in ranges {
    shares = layers
      .filter(layer => layer.payload == i)
      .map(layer => (layer.placement.angle - least) / (most - least))
    expect shares.size > 1000 and shares.all(share => 0.0 <= share <= 1.0)
    for fifth in 0..5 {
      count = shares.count(share => (5.0 * share).floor() == F64(fifth))
      expect is_likely(count, shares.size, 0.2)
    }
  }
}

test "a range of one angle and one size gives exactly those" {
  sizes = Sizes { smallest: 3.0, largest: 3.0 }
  kind = Kind { ..dot, sizes, angles: Angles { least: 0.7, most: 0.7 } }
  layers = lone_layers([kind], Window(4, 4), 20)
  expect not layers.is_empty()
  expect layers.all(layer => layer.placement.size == 3.0 and layer.placement.angle == 0.7)
}

// Most of this outline's area is in its last ring, which is far from its center.
fn islands() -> Outline {
  Outline.of_rings([
    box_ring(-0.5, -0.5, 0.5, 0.5),
    box_ring(0.0, 1.0, 1.0, 2.0),
    box_ring(2.0, -1.5, 4.0, 1.5),
  ])
}

test "every pixel is as likely to be covered, even by a ring that's far off center" {
  angles = each(Angles {}, Angles { most: 0.0 }, Angles { least: 4.0, most: 5.0 })
  window = Window(5, 3)
  var hits = Map<(Int, Int), Int>()
  for layer in lone_layers([Kind { ..dot, outline: islands(), angles }], window, 20_000) {
    for pixel in pixels_of(layer.fragments.flat_map(piece => piece.spans)) { hits.increment(pixel) }
  }

  total = hits.values().sum()
  expect hits.size == window.area() and total > 10_000
  expect hits.all((_, count) => is_likely(count, total, 1.0 / F64(window.area())))
}

fn between(edit rng: Rng, low: F64, high: F64) -> F64 { low + (high - low) * rng.float() }

// The model drops shapes evenly on a floor that's wider than any of them, with no use of a reach,
// and keeps those that are over some pixel. Its kinds' falloffs are 0.
fn landed_on_floor(kinds: [Kind<Int>], window: Window, count: Int) -> List<(Int, Placement)> {
  var rng = random.new(2), landed = List<(Int, Placement)>()
  weights = kinds.map(kind => kind.weight)
  while landed.size < count {
    kind = kinds[rng.weighted(weights) else panic("the kinds have weights")]
    placement = Placement {
      x: between(edit rng, -9.0, F64(window.width) + 9.0),
      y: between(edit rng, -9.0, F64(window.height) + 9.0),
      size: between(edit rng, kind.sizes.smallest, kind.sizes.largest),
      angle: between(edit rng, kind.angles.least, kind.angles.most),
    }

    if not kind.outline.footprint(placement, window).is_empty() {
      landed.push((kind.payload, placement))
    }
  }

  landed
}

// Counting all the traits together shows if one of them depends on another.
fn tally(landed: [(Int, Placement)]) -> Map<(Int, Bool, Bool, Int, Int), Int> {
  var counts = Map<(Int, Bool, Bool, Int, Int), Int>()
  for (kind, Placement { x, y, size, angle }) in landed {
    (column, row) = (Int(x > 1.0) + Int(x > 6.0), Int(y > 0.0) + Int(y > 3.0))
    counts.increment((kind, size > 1.3, angle > 3.0, column, row))
  }

  counts
}

test "shapes land in the same mix of kinds, sizes, angles and places as on a wide floor" {
  kinds = [
    Kind { ..dot, sizes: Sizes { smallest: 0.5, largest: 3.0 }, weight: 2.0 },
    Kind { outline: islands(), payload: 1, sizes: Sizes { smallest: 0.5, largest: 2.0 } },
    Kind { ..dot, payload: 2, angles: Angles { least: 2.5, most: 4.0 }, weight: 3.0 },
  ]

  window = Window(7, 3)
  layers = lone_layers(kinds, window, 30_000)
  actual = tally(layers.map(layer => (layer.payload, layer.placement)))
  expected = tally(landed_on_floor(kinds, window, layers.size))
  expect layers.size > 10_000
  for traits in actual.keys() + expected.keys() {
    (a, b) = (F64(actual.get(traits) else 0), F64(expected.get(traits) else 0))
    expect a.is_near(b, 4.0 * (a + b).sqrt())
  }
}

// The number of drops is fixed, because stopping at a coverage favors a last shape that lands well
// inside. That would show with shapes that are this large for their window (README.md).
test "the corners of a window are no barer than its middle" {
  kinds = litter()
  var corners = 0, middles = 0
  for seed in 0..2000 {
    var pile = Pile<Text>(Window(10, 10)), rng = random.new(seed)
    pile.cover(kinds, edit rng, max_drops: 14) catch :out_of_drops {}
    corners += [(0, 0), (9, 0), (0, 9), (9, 9)].count(((x, y)) => pile.owner(x, y) is none)
    middles += [(3, 3), (6, 3), (3, 6), (6, 6)].count(((x, y)) => pile.owner(x, y) is none)
  }

  expect middles > 3000 and F64(corners).is_near(F64(middles), 0.07 * F64(middles))
}

// Returns the shares of 3000 piles that are bare at a corner, and in the middle.
fn bare_shares(sizes: Sizes, coverage: F64, max_drops: Size?) -> (F64, F64) {
  discs = Kind { outline: Outline.disc(), payload: 0, sizes }
  var corners = 0, middles = 0
  for seed in 0..3000 {
    var pile = Pile<Int>(Window(120, 80)), rng = random.new(seed)
    pile.cover([discs], edit rng, coverage, max_drops) catch :out_of_drops {}
    corners += Int(pile.owner(0, 0) is none)
    middles += Int(pile.owner(60, 40) is none)
  }

  (F64(corners) / 3000.0, F64(middles) / 3000.0)
}

test "large discs leave a corner barer if they stop at half, but not if four of them fall" {
  sizes = Sizes { smallest: 20.0, largest: 60.0 }
  (coverage, max_drops, corner, middle) = each((0.5, none, 0.45, 0.3), (1.0, some(4), 0.48, 0.48))
  shares = bare_shares(sizes, coverage, max_drops)
  expect shares.0.is_near(corner, 0.04) and shares.1.is_near(middle, 0.04)
}

const trials = 6000

fn half_covered(wrap: Wrap) -> List<Pile<Int>> {
  discs = Kind { outline: Outline.disc(), payload: 0, sizes: Sizes { smallest: 2.0, largest: 6.0 } }
  List.filled_by(trials, seed => {
    var pile = Pile<Int>(Window(10, 10), wrap), rng = random.new(seed)
    pile.cover([discs], edit rng, coverage: 0.5)
    pile
  })
}

test "a half covered tile has every center inside, and is as often bare at a corner as anywhere" {
  piles = half_covered(:both)
  placements = piles.flat_map(pile => pile.layers.map(layer => layer.placement))
  expect placements.all(placement => 0.0 <= placement.x < 10.0 and 0.0 <= placement.y < 10.0)

  bare_share = 1.0 - piles.sum(pile => pile.coverage()) / F64(trials)
  for (x, y) in [(0, 0), (9, 0), (0, 9), (9, 9), (0, 5), (5, 0), (5, 5)] {
    expect is_likely(piles.count(pile => pile.owner(x, y) is none), trials, bare_share)
  }
}

// The radius has a standard deviation of 1.15, so the margin is four times that of its mean.
test "the top layer is larger on average only where shapes reach in from outside" {
  (wrap, radius) =
    each((Wrap.both, 4.0), (Wrap.across, 4.16), (Wrap.down, 4.16), (Wrap.neither, 4.3))
  total = half_covered(wrap).sum(pile => pile.layers[0].placement.size)
  expect (total / F64(trials)).is_near(radius, 0.06)
}

test "a wrapping edge gets each kind as often as the middle does" {
  shard = Outline.polygon([(1.0, 0.0), (0.2, 0.5), (0.2, -0.5)])
  kinds = [
    Kind { outline: Outline.disc(), payload: 0, sizes: Sizes { smallest: 0.5, largest: 2.0 } },
    Kind { outline: shard, payload: 1, sizes: Sizes { smallest: 2.0, largest: 5.0 } },
  ]

  // The mean areas are pi * 1.75 and 0.4 * 13, and a pixel goes to each kind in that proportion.
  disc_share = 5.4978 / (5.4978 + 5.2)
  wrap = each(Wrap.across, Wrap.down, Wrap.both)
  piles = List.filled_by(1500, seed => {
    var pile = Pile<Int>(Window(6, 5), wrap), rng = random.new(seed)
    pile.cover(kinds, edit rng)
    pile
  })

  for (x, y) in [(0, 0), (5, 4), (0, 2), (3, 0), (3, 2)] {
    discs = piles.count(pile => pile.owner(x, y).map(i => pile.layers[i].payload) == 0)
    expect is_likely(discs, piles.size, disc_share)
  }
}
