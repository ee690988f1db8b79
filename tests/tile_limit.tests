// Checks that a shape may reach as far as a tile is long in each direction that wraps, and no
// farther.

import math { tau }
import random

import fallen { Kind, Outline, Pile, Placement, Problem, Sizes, Window, Wrap }
import ./helpers/shapes { box, origin }

const window = Window(8, 6)

test "a shape may reach as far as the window is long in each direction that wraps, and no more" {
  (sized, wrap, limit) = each(
    (window, Wrap.across, 8.0),
    (window, Wrap.down, 6.0),
    (window, Wrap.both, 6.0),
    (Window(6, 8), Wrap.down, 8.0),
    (Window(6, 8), Wrap.both, 6.0),
  )

  outline = each(Outline.disc(), Outline.polygon([(4.0, 0.0), (-1.0, 1.0), (-1.0, -1.0)]))
  placement = Placement { x: 0.0, y: 0.0, size: limit / outline.reach }
  expect outline.footprint(placement, sized, wrap) succeeds

  too_large = Placement { ..placement, size: placement.size.nextafter(F64.infinity()) }
  expect outline.footprint(too_large, sized, wrap) fails :bad_placement
  expect outline.footprint(too_large, sized) succeeds
}

test "what reaches too far is refused, and changes nothing" {
  var pile = Pile<Text>(window, :both), rng = random.new(1), unused = random.new(1)
  expect pile.place(Outline.disc(), Placement { ..origin, size: 6.5 }, "a") fails :bad_placement

  discs = Kind {
    outline: Outline.disc(),
    payload: "a",
    sizes: Sizes { smallest: 1.0, largest: 6.5 },
  }

  expect pile.cover([discs], edit rng) fails :bad_sizes(0)
  expect pile.layers.is_empty() and rng.next() == unused.next()
  expect (pile.covered_area(), pile.hidden_count, pile.missed_count) == (0, 0, 0)

  pile.place(Outline.disc(), Placement { ..origin, size: 6.0 }, "a")
  expect pile.layers[0].fragments.map(piece => piece.area()) == [48]
  expect pile.covers().is_empty()

  var strip = Pile<Text>(window, :across)
  expect strip.place(Outline.disc(), Placement { ..origin, size: 8.0 }, "a") == :kept(0)
  expect strip.place(Outline.disc(), Placement { ..origin, size: 8.5 }, "b") fails :bad_placement
}

test "the limit is on how far a shape reaches from its center, and not on how wide it is" {
  var tile = Pile<Text>(window, :both)
  expect tile.place(box(5, -1, 7, 1), Placement { x: 4.0, y: 3.0 }, "a") fails :bad_placement
}

test "a kind whose largest size would reach too far for a tile is named, whatever its weight" {
  (wrap, limit) = each((Wrap.across, 8.0), (Wrap.down, 6.0), (Wrap.both, 6.0))
  long = Outline.polygon([(4.0, 0.0), (0.0, 1.0), (0.0, -1.0)])
  good = Kind { outline: long, payload: 0, sizes: Sizes { smallest: 1.0, largest: limit / 4.0 } }
  var pile = Pile<Int>(window, wrap), rng = random.new(1)
  expect pile.cover([good], edit rng, coverage: 0.0) succeeds

  sizes = Sizes { ..good.sizes, largest: limit / 4.0 + 1e-9 }
  bad = Kind { ..good, sizes, weight: each(0.0, 1.0) }
  expect pile.cover([good, bad], edit rng, coverage: 0.0) fails :bad_sizes(1)
}

test "the message for a refused placement or kind names the limit" {
  problem = each(Problem.bad_placement, Problem.bad_sizes(1))
  expect "{problem}".contains("width if it wraps across, and its height if it wraps")
}

test "a square at the limit fills a tile, and a slightly larger one is refused" {
  square = box(-1, -1, 1, 1)
  var pile = Pile<Int>(Window(7, 7), :both)
  placement = Placement { x: 3.5, y: 3.5, size: 7.0 / square.reach }
  expect pile.place(square, Placement { ..placement, size: 4.95 }, 0) fails :bad_placement
  expect pile == Pile<Int>(Window(7, 7), :both)

  expect pile.place(square, placement, 0) == :kept(0)
  expect pile.layers[0].visible_area() == 49
}

test "squares up to the limit cover a tile" {
  square = box(-1, -1, 1, 1)
  (sized, wrap) = each(
    (Window(112, 112), Wrap.both),
    (Window(112, 20), Wrap.across),
    (Window(20, 112), Wrap.down),
  )

  sizes = Sizes { smallest: 10.0, largest: 112.0 / square.reach }
  var pile = Pile<Int>(sized, wrap), rng = random.new(1)
  pile.cover([Kind { outline: square, payload: 0, sizes }], edit rng)
  expect pile.uncovered().is_empty()
}

// A size that's a little over the quotient is allowed only if it still reaches no farther than the
// limit.
test "any outline may have any size up to the quotient, wherever a size is taken" (seed: u32) {
  var rng = random.new(seed)
  wrap = each(Wrap.across, Wrap.down, Wrap.both)
  sized = Window(rng.between(1, 30), rng.between(1, 30))
  limit = F64(match wrap {
    :across => sized.width
    :down => sized.height
    else => min(sized.width, sized.height)
  })

  unit = (1.0 + rng.float()) * 10.0.powi(rng.between(-300, 300))
  outline = Outline.polygon([(unit, 0.0), (-unit, unit * rng.float()), (0.0, -unit)])
  quotient = limit / outline.reach
  var size = quotient.nextafter(0.0)
  for _ in 0..5 {
    placement = Placement { x: 30.0 * rng.float(), y: 0.0, size, angle: tau * rng.float() }
    kinds = [Kind { outline, payload: 0, sizes: Sizes { smallest: size, largest: size } }]
    var pile = Pile<Int>(sized, wrap)
    if size <= quotient or size * outline.reach <= limit {
      expect outline.footprint(placement, sized, wrap) succeeds
      expect pile.place(outline, placement, 0) succeeds
      pile.cover(kinds, edit rng, max_drops: 2) catch :out_of_drops {}
    } else {
      expect outline.footprint(placement, sized, wrap) fails :bad_placement
      expect pile.place(outline, placement, 0) fails :bad_placement
      expect pile.cover(kinds, edit rng) fails :bad_sizes(0)
    }

    size = size.nextafter(F64.infinity())
  }
}
