// Checks the largest size that a tile allows, as a caller works it out.

import random

import fallen { Kind, Outline, Pile, Placement, Sizes, Window, Wrap }

fn square() -> Outline {
  Outline.polygon([(-1.0, -1.0), (1.0, -1.0), (1.0, 1.0), (-1.0, 1.0)])
}

test "a square at the limit fills a tile, and a slightly larger one is refused" {
  var pile = Pile<Int>(Window(7, 7), :both)
  placement = Placement { x: 3.5, y: 3.5, size: 7.0 / square().reach }
  expect pile.place(square(), Placement { ..placement, size: 4.95 }, 0) fails :bad_placement
  expect pile == Pile<Int>(Window(7, 7), :both)

  expect pile.place(square(), placement, 0) == :kept(0)
  expect pile.layers[0].visible_area() == 49
}

test "squares up to the limit cover a tile" {
  (window, wrap) = each(
    (Window(112, 112), Wrap.both),
    (Window(112, 20), Wrap.across),
    (Window(20, 112), Wrap.down),
  )

  sizes = Sizes { smallest: 10.0, largest: 112.0 / square().reach }
  var pile = Pile<Int>(window, wrap), rng = random.new(1)
  pile.cover([Kind { outline: square(), payload: 0, sizes }], edit rng)
  expect pile.uncovered().is_empty()
}
