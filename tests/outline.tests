// Checks what's asked of an outline's corners, and the reach that they give it.

import fallen { Outline }
import ./helpers/shapes { square_ring }

test "the reach is the distance to the farthest corner of any ring" {
  var rings = List.filled(4, square_ring(1.0))
  rings[each(0..4)][each(0..4)] = each((3.0, 4.0), (-4.0, 3.0), (0.0, -5.0), (-5.0, 0.0))
  expect Outline.of_rings(rings).reach == 5.0
}

test "an outline's corners have to be finite" {
  bad = each(F64.nan(), F64.infinity(), -F64.infinity())
  expect Outline.polygon([(0.0, 0.0), (1.0, 0.0), (bad, 1.0)]) fails :bad_point
  expect Outline.of_rings([square_ring(1.0), square_ring(2.0), [(1.0, bad)]]) fails :bad_point
}
