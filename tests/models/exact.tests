// Says which points are inside a shape, in whole numbers, with no rounding.

// This is the even-odd rule: it counts the sides at or left of a point.
pub fn is_in_rings(rings: [List<(Int, Int)>], x: Int, y: Int) -> Bool {
  var inside = false
  for ring in rings {
    for i, (ax, ay) in ring {
      (bx, by) = ring[(i + 1) % ring.size]
      side = (i128(x - ax) * (by - ay) - i128(y - ay) * (bx - ax)) * (by - ay).sign()
      if (ay <= y) != (by <= y) and side >= 0 { inside = not inside }
    }
  }

  inside
}

// The point is measured from the disc's center. None of the rim is inside.
pub fn is_in_disc(radius: Int, x: Int, y: Int) -> Bool {
  i128(x) * x + i128(y) * y < i128(radius) * radius
}
