// Checks that a disc has none of its rim, and so isn't lopsided.

import fallen { Outline, Pile, Placement, Window }
import ./pictures { pixels_of }

test "a disc shows only the pixels whose centers are inside its rim" {
  (y, size, area) = each(
    (30.5, 1.0, 1),
    (30.5, 2.0, 9),
    (30.5, 5.0, 69),
    (30.5, 5.001, 81),
    (30.5, 13.0, 517),
    (30.0, 2.5, 16),
  )

  var pile = Pile<Int>(Window(61, 61))
  pile.place(Outline.disc(), Placement { x: 30.5, y, size }, 0)
  expect pile.layers[0].visible_area() == area
}

test "a disc whose rim just touches two centers is missed" {
  var pile = Pile<Int>(Window(61, 61))
  expect pile.place(Outline.disc(), Placement { x: 31.0, y: 30.5, size: 0.5 }, 0) == :missed
}

test "a box still has the centers on its left and top sides" {
  box = Outline.polygon([(0.5, 0.5), (2.5, 0.5), (2.5, 2.5), (0.5, 2.5)])
  spans = box.footprint(Placement { x: 0.0, y: 0.0 }, Window(61, 61))
  expect pixels_of(spans) == [(0, 0), (0, 1), (1, 0), (1, 1)]
}

test "a disc that wraps has none of its rim, in its owners or its texture" {
  var pile = Pile<Int>(Window(16, 16), :both)
  pile.place(Outline.disc(), Placement { x: 0.5, y: 0.5, size: 5.0 }, 0)
  expect pile.layers[0].fragments.map(fragment => fragment.area()) == [69]
  expect pile.owner(4, 2) == 0 and pile.owner(12, 2) == 0
  for (x, y) in [(5, 0), (11, 0), (4, 3), (12, 3)] {
    expect pile.owner(x, y) is none and pile.to_outline(0, x, y) is none
  }
}
