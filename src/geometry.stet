// Points, and the placements that carry them from an outline to the window.

pub data Point { x: F64, y: F64 }

// Where a shape lies. Its outline is scaled by `size`, turned by `angle` radians about its origin,
// and moved so that the origin is at (x, y). Since y points down, a positive angle is clockwise.
pub data Placement { x: F64, y: F64, size: F64 = 1.0, angle: F64 = 0.0 }

// Returns where some of an outline's points land in the window.
internal fn Placement.to_window(self, points: [Point]) -> List<Point> {
  claim identical(result, points.map(point => @landing(point)))

  cos = @size * @angle.cos_full_range()
  sin = @size * @angle.sin_full_range()
  points.map(p => Point { x: @x + (p.x * cos - p.y * sin), y: @y + (p.x * sin + p.y * cos) })
}

internal spec fn Placement.landing(self, point: Point) -> Point {
  (cos, sin) = (@size * @angle.cos_full_range(), @size * @angle.sin_full_range())
  Point { x: @x + (point.x * cos - point.y * sin), y: @y + (point.x * sin + point.y * cos) }
}

// Returns the point of the outline that lands at a pixel's center, as for looking up a texture.
// It knows nothing of copies, so in a window that may wrap, use `Pile.to_outline`.
pub fn Placement.to_outline(self, x: Int, y: Int) -> Point {
  (cos, sin) = (@angle.cos_full_range(), @angle.sin_full_range())
  (dx, dy) = (F64(x) + 0.5 - @x, F64(y) + 0.5 - @y)
  Point { x: (dx * cos + dy * sin) / @size, y: (dy * cos - dx * sin) / @size }
}

// A side of a polygon. Its ends are in order of height, so that two polygons that share a side
// round its crossings in the same way, and meet with no crack or overlap.
pub data Edge { top: Point, bottom: Point }

pub fn ring_edges(ring: [Point]) -> List<Edge> {
  claim identical(result, sides(ring))

  List.filled_by(ring.size, i => {
    a = ring[i]
    b = ring[if i + 1 < ring.size { i + 1 } else { 0 }]
    if a.y <= b.y { Edge { top: a, bottom: b } } else { Edge { top: b, bottom: a } }
  })
}

// Each corner is joined to the next, and the last to the first.
pub spec fn sides(ring: [Point]) -> [Edge] {
  range_list(0, ring.size).map(i => side(ring[i], ring[(i + 1) % ring.size]))
}

spec fn side(a: Point, b: Point) -> Edge {
  if a.y <= b.y { Edge { top: a, bottom: b } } else { Edge { top: b, bottom: a } }
}

pub fn Edge.length(self) -> F64 { (@bottom.x - @top.x).hypot(@bottom.y - @top.y) }

// Returns where the edge crosses a height between its ends. Dividing last keeps the answer exact
// when an edge between whole or half pixels runs through a pixel's center.
pub fn Edge.x_at(self, y: F64) -> F64 {
  @top.x + (y - @top.y) * (@bottom.x - @top.x) / (@bottom.y - @top.y)
}
