// The form of a shape, before it's given a place, a size and an angle.

import ./copies { Copies }
import ./geometry { Placement, Point, ring_edges, sides }
import ./outline_area { has_area }
import ./pixels { Region, Span, Window, are_in_reading_order, has_pixel }
import ./problem { Problem }
import ./raster
import ./tiling { Tiling, Wrap }

// How many pixels a shape may reach from its center. That far out, an F64 can still place an edge
// to a thousandth of a pixel.
const max_reach = 1e12

// Outlines share their points, so they're cheap to copy.
type Form = disc | rings(Frozen<List<List<Point>>>)

// `reach` is the distance from the origin to the farthest point.
pub type Outline { form: Form, pub readonly reach: F64 }

// A true circle of radius 1 around the origin, which stays round at any size.
pub fn Outline.disc() -> Outline {
  claim result.form is :disc and result.reach == 1.0

  Outline { form: :disc, reach: 1.0 }
}

// Makes an outline from a polygon's corners, in either direction. The last joins the first.
pub fn Outline.polygon(corners: [(F64, F64)]) -> Outline fails Problem {
  claim if succeeds {
    (every corner in corners { corner.0.hypot(corner.1) <= result.reach })
      and any corner in corners { corner.0.hypot(corner.1) == result.reach }
  }

  claim if succeeds {
    result.form is :rings(rings)
      and rings.size == 1
      and rings[0].size == corners.size
      and every i, corner in corners { identical((rings[0][i].x, rings[0][i].y), corner) }
  }

  Outline.of_rings([copy corners])
}

// Makes an outline from several polygons. A point is inside it if it's inside an odd number of
// them, so a ring within another is a hole.
pub fn Outline.of_rings(corners: [List<(F64, F64)>]) -> Outline fails Problem {
  claim if succeeds {
    every ring in corners {
      every corner in ring { corner.0.hypot(corner.1) <= result.reach }
    }
  }

  claim if succeeds {
    any ring in corners {
      any corner in ring { corner.0.hypot(corner.1) == result.reach }
    }
  }

  claim if succeeds {
    result.form is :rings(rings) and rings.size == corners.size and every i, ring in corners {
      rings[i].size == ring.size
        and every j, corner in ring { identical((rings[i][j].x, rings[i][j].y), corner) }
    }
  }

  rings = corners.map(ring => ring.map(((x, y)) => Point { x, y }))
  distances = rings.flat_map(ring => ring.map(point => point.x.hypot(point.y)))
  if not distances.all(distance => distance.is_finite()) { fail :bad_point }

  // An outline with no area would be dropped forever, and never cover the window.
  reach = distances.max_by(distance => distance) else fail :no_area
  if reach == 0.0 or not has_area(rings, reach) { fail :no_area }
  Outline { form: :rings(Frozen.of(rings)), reach }
}

// Says whether a size is above 0, and keeps the shape within both `max_reach` and a tile's limit.
internal fn Outline.is_within_reach_and_tile_limits(self, size: F64, tiling: Tiling) -> Bool {
  claim result
    == (size > 0.0 and size * @reach <= 1e12 and @fits_tile(size, tiling.window, tiling.wrap))

  size > 0.0 and size * @reach <= max_reach and tiling.is_within_tile_limit(size, @reach)
}

// Returns all the window's pixels that the shape is over, hidden or not, in reading order. In a
// direction that wraps, those are the pixels that any of its copies is over, once each.
pub fn Outline.footprint(
  self,
  placement: Placement,
  window: Window,
  wrap: Wrap = :neither,
) -> List<Span> fails Problem {
  claim succeeds == (@allows(placement) and @fits_tile(placement.size, window, wrap))
  claim if succeeds { are_in_reading_order(result) }
  claim if succeeds {
    spec all = Copies { outline: self, placement, tiling: Tiling { window, wrap } }
    every x: Int, y: Int { has_pixel(result, x, y) == all.are_over(x, y) }
  }

  claim if succeeds and wrap is :neither {
    every x: Int, y: Int {
      has_pixel(result, x, y) == (window.has(x, y) and @is_over(placement, x, y))
    }
  }

  drawing = Copies { outline: self, placement, tiling: Tiling { window, wrap } }.draw()
  drawing.footprint
}

// Returns the pixels of a region that the shape is over, leaving aside any copies.
internal fn Outline.spans_in(self, placement: Placement, region: Region) -> List<Span> {
  claim are_in_reading_order(result)
  claim every x: Int, y: Int {
    has_pixel(result, x, y) == (region.has(x, y) and @is_over(placement, x, y))
  }

  match @form {
    :disc => raster.disc_spans(Point { x: placement.x, y: placement.y }, placement.size, region)
    :rings(rings) => {
      raster.polygon_spans(rings.flat_map(ring => ring_edges(placement.to_window(ring))), region)
    }
  }
}

// Says that a placement is finite, and that the outline then reaches no more than 10^12 pixels.
pub spec fn Outline.allows(self, placement: Placement) -> Bool {
  placement.x.is_finite()
    and placement.y.is_finite()
    and placement.angle.is_finite()
    and placement.size > 0.0
    and placement.size * @reach <= 1e12
}

// Says that a shape reaches no farther than the window is long, in each direction that wraps.
pub spec fn Outline.fits_tile(self, size: F64, window: Window, wrap: Wrap) -> Bool {
  (wrap is :neither | :down or @fits_length(size, window.width))
    and (wrap is :neither | :across or @fits_length(size, window.height))
}

spec fn Outline.fits_length(self, size: F64, length: Int) -> Bool {
  size * @reach <= F64(length) or size <= F64(length) / @reach
}

// Says that the center of a pixel is inside the shape, leaving aside any copies.
pub spec fn Outline.is_over(self, placement: Placement, x: Int, y: Int) -> Bool {
  opaque
  match @form {
    :disc => raster.is_in_disc(Point { x: placement.x, y: placement.y }, placement.size, x, y)
    :rings(rings) => {
      edges = rings.flat_map(ring => sides(ring.map(corner => placement.landing(corner))))
      raster.is_in_polygon(edges, x, y)
    }
  }
}
