// Decides whether an outline's rings enclose any area, beyond what rounding could account for.

import ./geometry { Edge, Point, ring_edges }

// Adds up the area in each band between two heights that have corners. A signed area wouldn't do,
// since a bow tie's halves cancel.
pub fn has_area(rings: [List<Point>], reach: F64) -> Bool {
  edges =
    rings.flat_map(ring => ring_edges(ring.map(p => Point { x: p.x / reach, y: p.y / reach })))
  least = max(least_area, least_thickness * edges.sum(edge => edge.length()))
  heights = edges.flat_map(edge => [edge.top.y, edge.bottom.y]).sorted_by(y => y)
  waiting = edges.sorted_by(edge => edge.top.y)
  var area = 0.0, crossing = List<Edge>(), next = 0
  for i in 1..heights.size {
    (top, bottom) = (heights[i - 1], heights[i])
    if top == bottom { continue }

    // A band has the edges of the one above it, apart from those that start or end between them.
    while waiting.get(next) is some(edge) and edge.top.y <= top {
      crossing.push(edge)
      next += 1
    }

    crossing.retain(edge => top < edge.bottom.y)
    area += band_area(crossing, top, bottom)
    if area > least { return true }
  }

  false
}

// In an outline whose reach is 1, an area below this may be nothing but rounding error.
const least_area = 1e-14

// Rounding can also part two sides that coincide, so a long perimeter needs this much area for each
// unit of its length.
const least_thickness = 1e-15

// Pairs up the edges that run through a band, and measures between each pair at the band's top and
// bottom. Edges that cross can make the answer too large, but never too small, so no pinch can hide
// an area.
fn band_area(edges: [Edge], top: F64, bottom: F64) -> F64 {
  // No symmetry makes edges cross at this height, so those that coincide are next to each other.
  y = top + (bottom - top) * 0.434294481903252
  xs = edges.map(edge => (edge.x_at(y), edge.x_at(top), edge.x_at(bottom))).sorted_by(x => x)
  var widths = 0.0
  for i in 0..xs.size by 2 {
    ((_, left_top, left_bottom), (_, right_top, right_bottom)) = (xs[i], xs[i + 1])
    widths += (right_top - left_top).abs() + (right_bottom - left_bottom).abs()
  }

  (bottom - top) * widths / 2.0
}
