// Checks the largest size that a tile allows, as a caller works it out.

import math { tau }
import random

import fallen { Kind, Outline, Pile, Placement, Sizes, Window, Wrap }
import ./helpers/shapes { box }

test "a square at the limit fills a tile, and a slightly larger one is refused" {
  square = box(-1, -1, 1, 1)
  var pile = Pile<Int>(Window(7, 7), :both)
  placement = Placement { x: 3.5, y: 3.5, size: 7.0 / square.reach }
  expect pile.place(square, Placement { ..placement, size: 4.95 }, 0) fails :bad_placement
  expect pile == Pile<Int>(Window(7, 7), :both)

  expect pile.place(square, placement, 0) == :kept(0)
  expect pile.layers[0].visible_area() == 49
}

test "squares up to the limit cover a tile" {
  square = box(-1, -1, 1, 1)
  (window, wrap) = each(
    (Window(112, 112), Wrap.both),
    (Window(112, 20), Wrap.across),
    (Window(20, 112), Wrap.down),
  )

  sizes = Sizes { smallest: 10.0, largest: 112.0 / square.reach }
  var pile = Pile<Int>(window, wrap), rng = random.new(1)
  pile.cover([Kind { outline: square, payload: 0, sizes }], edit rng)
  expect pile.uncovered().is_empty()
}

// A size that's a little over the quotient is allowed only if it still reaches no farther than the
// limit.
test "any outline may have any size up to the quotient, wherever a size is taken" (seed: u32) {
  var rng = random.new(seed)
  wrap = each(Wrap.across, Wrap.down, Wrap.both)
  window = Window(rng.between(1, 30), rng.between(1, 30))
  limit = F64(match wrap {
    :across => window.width
    :down => window.height
    else => min(window.width, window.height)
  })

  unit = (1.0 + rng.float()) * 10.0.powi(rng.between(-300, 300))
  outline = Outline.polygon([(unit, 0.0), (-unit, unit * rng.float()), (0.0, -unit)])
  quotient = limit / outline.reach
  var size = quotient.nextafter(0.0)
  for _ in 0..5 {
    placement = Placement { x: 30.0 * rng.float(), y: 0.0, size, angle: tau * rng.float() }
    kinds = [Kind { outline, payload: 0, sizes: Sizes { smallest: size, largest: size } }]
    var pile = Pile<Int>(window, wrap)
    if size <= quotient or size * outline.reach <= limit {
      expect outline.footprint(placement, window, wrap) succeeds
      expect pile.place(outline, placement, 0) succeeds
      pile.cover(kinds, edit rng, max_drops: 2) catch :out_of_drops {}
    } else {
      expect outline.footprint(placement, window, wrap) fails :bad_placement
      expect pile.place(outline, placement, 0) fails :bad_placement
      expect pile.cover(kinds, edit rng) fails :bad_sizes(0)
    }

    size = size.nextafter(F64.infinity())
  }
}
