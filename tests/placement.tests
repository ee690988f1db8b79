// Checks which placements are refused in any window. A tile's own limit is in tile_limit.tests.

import fallen { Outline, Pile, Placement, Window }
import ./helpers/pictures { footprint_picture, picture }
import ./helpers/shapes { box, origin, square_ring }

test "a placement has to be finite" {
  bad = each(F64.nan(), F64.infinity(), -F64.infinity())
  placement = each(
    Placement { ..origin, x: bad },
    Placement { ..origin, y: bad },
    Placement { ..origin, size: bad },
    Placement { ..origin, angle: bad },
  )

  expect footprint_picture(Outline.polygon(square_ring(1.0)), placement, 1, 1) fails :bad_placement
}

test "a center that isn't finite is refused, and not wrapped" {
  bad = each(F64.nan(), F64.infinity(), -F64.infinity())
  placement = each(Placement { x: bad, y: 0.0 }, Placement { x: 0.0, y: bad })
  expect Outline.disc().footprint(placement, Window(8, 6), :both) fails :bad_placement
}

test "a size has to be positive, and within reach" {
  placement = Placement { ..origin, size: each(0.0, -1.0, 1e12) }
  expect footprint_picture(Outline.polygon(square_ring(1.0)), placement, 1, 1) fails :bad_placement
}

test "a shape may reach 10^12 pixels, and no more" {
  triangle = Outline.polygon([(4.0, 0.0), (-1.0, 1.0), (-1.0, -1.0)])
  (outline, size) = each((Outline.disc(), 1e12), (triangle, 2.5e11))
  expect footprint_picture(outline, Placement { ..origin, size }, 2, 1) == "##"

  too_large = Placement { ..origin, size: size.nextafter(F64.infinity()) }
  expect footprint_picture(outline, too_large, 2, 1) fails :bad_placement
}

test "a shape that's refused changes nothing" {
  var pile = Pile<Text>(Window(2, 1))
  expect pile.place(box(0, 0, 1, 1), Placement { ..origin, size: 0.0 }, "a") fails :bad_placement
  expect (picture(pile), pile.hidden_count, pile.missed_count) == ("..", 0, 0)
}
