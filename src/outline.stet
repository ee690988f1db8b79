// The form of a shape, before it's given a place, a size and an angle.

import ./geometry { Edge, Placement, Point, ring_edges, sides }
import ./outline_area { has_area }
import ./pixels { Region, Span, Window, are_in_reading_order, has_pixel }
import ./problem { Problem }
import ./raster
import ./tiling { Tiling, Wrap, fold, repeats }
import ./trace { Trace }

// How many pixels a shape may reach from its center. That far out, an F64 can still place an edge
// to a thousandth of a pixel.
const max_reach = 1e12

// Outlines share their points, so they're cheap to copy.
type Form = disc | rings(Frozen<List<List<Point>>>)

// `reach` is the distance from the origin to the farthest point.
pub type Outline { form: Form, pub readonly reach: F64 }

// A true circle of radius 1 around the origin, which stays round at any size.
pub fn Outline.disc() -> Outline {
  claim result.form is :disc and result.reach == 1.0

  Outline { form: :disc, reach: 1.0 }
}

// Makes an outline from a polygon's corners, in either direction. The last joins the first.
pub fn Outline.polygon(corners: [(F64, F64)]) -> Outline fails Problem {
  claim if succeeds {
    (every corner in corners { corner.0.hypot(corner.1) <= result.reach })
      and any corner in corners { corner.0.hypot(corner.1) == result.reach }
  }

  claim if succeeds {
    result.form is :rings(rings)
      and rings.size == 1
      and rings[0].size == corners.size
      and every i, corner in corners { identical((rings[0][i].x, rings[0][i].y), corner) }
  }

  Outline.of_rings([copy corners])
}

// Makes an outline from several polygons. A point is inside it if it's inside an odd number of
// them, so a ring within another is a hole.
pub fn Outline.of_rings(corners: [List<(F64, F64)>]) -> Outline fails Problem {
  claim if succeeds {
    every ring in corners {
      every corner in ring { corner.0.hypot(corner.1) <= result.reach }
    }
  }

  claim if succeeds {
    any ring in corners {
      any corner in ring { corner.0.hypot(corner.1) == result.reach }
    }
  }

  claim if succeeds {
    result.form is :rings(rings) and rings.size == corners.size and every i, ring in corners {
      rings[i].size == ring.size
        and every j, corner in ring { identical((rings[i][j].x, rings[i][j].y), corner) }
    }
  }

  rings = corners.map(ring => ring.map(((x, y)) => Point { x, y }))
  distances = rings.flat_map(ring => ring.map(point => point.x.hypot(point.y)))
  if not distances.all(distance => distance.is_finite()) { fail :bad_point }

  // An outline with no area would be dropped forever, and never cover the window.
  reach = distances.max_by(distance => distance) else fail :no_area
  if reach == 0.0 or not has_area(rings, reach) { fail :no_area }
  Outline { form: :rings(Frozen.of(rings)), reach }
}

internal fn Outline.allows_size(self, size: F64, tiling: Tiling) -> Bool {
  claim result
    == (size > 0.0 and size * @reach <= 1e12 and @fits_tile(size, tiling.window, tiling.wrap))

  size > 0.0 and size * @reach <= max_reach and tiling.allows_size(size, @reach)
}

// Returns all the window's pixels that the shape is over, hidden or not, in reading order. In a
// direction that wraps, those are the pixels that any of its copies is over, once each.
pub fn Outline.footprint(
  self,
  placement: Placement,
  window: Window,
  wrap: Wrap = :neither,
) -> List<Span> fails Problem {
  claim succeeds == (@allows(placement) and @fits_tile(placement.size, window, wrap))
  claim if succeeds { are_in_reading_order(result) }
  claim if succeeds {
    every x: Int, y: Int {
      has_pixel(result, x, y) == @is_over_in(placement, Tiling { window, wrap }, x, y)
    }
  }

  claim if succeeds and wrap is :neither {
    every x: Int, y: Int {
      has_pixel(result, x, y) == (window.has(x, y) and @is_over(placement, x, y))
    }
  }

  drawing = @draw(placement, Tiling { window, wrap })
  drawing.footprint
}

// `unfolded` has the home copy's spans if the shape is so large that a pixel could be under any of
// several copies, and is otherwise empty.
internal data Drawing { footprint: List<Span>, unfolded: List<Span> }

internal fn Outline.draw(self, placement: Placement, tiling: Tiling) -> Drawing fails Problem {
  claim succeeds == (@allows(placement) and @fits_tile(placement.size, tiling.window, tiling.wrap))
  claim if succeeds {
    are_in_reading_order(result.footprint) and are_in_reading_order(result.unfolded)
  }

  claim if succeeds {
    every x: Int, y: Int {
      has_pixel(result.footprint, x, y) == @is_over_in(placement, tiling, x, y)
    }
  }

  claim if succeeds and @needs_trace(placement, tiling) {
    every x: Int, y: Int {
      has_pixel(result.unfolded, x, y) == @is_home_over(placement, tiling, x, y)
    }
  }

  window = tiling.window
  is_finite = placement.x.is_finite() and placement.y.is_finite() and placement.angle.is_finite()
  if not is_finite or not @allows_size(placement.size, tiling) { fail :bad_placement }

  home = tiling.home(placement)
  region = tiling.region(home, home.size * @reach)
  spans = @spans_in(home, region)
  prove every span in spans { region.top <= span.y < region.bottom } by {
    prove has_pixel(spans, span.start, span.y)
  }

  if window.encloses(region) { return Drawing { footprint: spans, unfolded: [] } }
  footprint = fold(spans, window)
  Drawing { footprint, unfolded: if window.has_room_for(region) { [] } else { spans } }
}

// Finds the highest copy that's over a pixel of the window, and of those the leftmost, and returns
// where the pixel is on that copy's outline.
//
// If the shape shows at the pixel, its trace has the answer, and the outline's sides are skipped.
internal fn Outline.find_point(
  self,
  placement: Placement,
  tiling: Tiling,
  x: Int,
  y: Int,
  is_shown: Bool,
  trace: Trace,
) -> Point? {
  proved require tiling.window.has(x, y)
  proved require not is_shown
    or (@is_over_in(placement, tiling, x, y) and @is_traced(placement, tiling, trace, x, y))
  claim (result is not none) == @is_over_in(placement, tiling, x, y)
  claim if result is some(point) {
    any column: Int, row: Int {
      @is_first_copy(placement, tiling, x, y, column, row)
        and identical(point, tiling.home(placement).to_outline(column, row))
    }
  }

  home = tiling.home(placement)
  region = tiling.region(home, home.size * @reach)
  (width, height) = (tiling.window.width, tiling.window.height)
  is_only_copy = tiling.window.has_room_for(region)
  for row in [y + height, y, y - height] {
    for column in [x + width, x, x - width] {
      if not region.has(column, row) { continue }
      is_over = if is_shown {
        is_only_copy or trace.has(column, row)
      } else {
        @has_center_of(home, column, row)
      }

      if is_over { return home.to_outline(column, row) }
    }
  }

  none
}

// This asks what draws the footprint, so that the two can't disagree on a tie.
fn Outline.has_center_of(self, placement: Placement, x: Int, y: Int) -> Bool {
  claim result == @is_over(placement, x, y)

  spans = @spans_in(placement, Region { left: x, top: y, right: x + 1, bottom: y + 1 })
  prove spans.is_empty() or has_pixel(spans, spans[0].start, spans[0].y)
  not spans.is_empty()
}

fn Outline.spans_in(self, placement: Placement, region: Region) -> List<Span> {
  claim are_in_reading_order(result)
  claim every x: Int, y: Int {
    has_pixel(result, x, y) == (region.has(x, y) and @is_over(placement, x, y))
  }

  match @form {
    :disc => raster.disc_spans(Point { x: placement.x, y: placement.y }, placement.size, region)
    :rings(rings) => {
      raster.polygon_spans(rings.flat_map(ring => ring_edges(placement.to_window(ring))), region)
    }
  }
}

// Says that a placement is finite, and that the outline then reaches no more than 10^12 pixels.
pub spec fn Outline.allows(self, placement: Placement) -> Bool {
  placement.x.is_finite()
    and placement.y.is_finite()
    and placement.angle.is_finite()
    and placement.size > 0.0
    and placement.size * @reach <= 1e12
}

// Says that a shape reaches no farther than the window is long, in each direction that wraps.
pub spec fn Outline.fits_tile(self, size: F64, window: Window, wrap: Wrap) -> Bool {
  (wrap is :neither | :down or @fits_length(size, window.width))
    and (wrap is :neither | :across or @fits_length(size, window.height))
}

spec fn Outline.fits_length(self, size: F64, length: Int) -> Bool {
  size * @reach <= F64(length) or size <= F64(length) / @reach
}

// Says that a pixel is in the window, and that some copy of the shape is over it. A copy is over a
// pixel if the home copy is over the same pixel of another tile.
internal spec fn Outline.is_over_in(
  self,
  placement: Placement,
  tiling: Tiling,
  x: Int,
  y: Int,
) -> Bool {
  tiling.window.has(x, y) and any row in repeats(y, tiling.window.height) {
    any column in repeats(x, tiling.window.width) { @is_home_over(placement, tiling, column, row) }
  }
}

// Says that (column, row) repeats (x, y), and is the last pixel under the home copy that does. The
// farther down or right it is, the farther up or left is the copy that it stands for.
internal spec fn Outline.is_first_copy(
  self,
  placement: Placement,
  tiling: Tiling,
  x: Int,
  y: Int,
  column: Int,
  row: Int,
) -> Bool {
  (columns, rows) = (repeats(x, tiling.window.width), repeats(y, tiling.window.height))
  columns.has(column)
    and rows.has(row)
    and @is_home_over(placement, tiling, column, row)
    and every other_row in rows {
      every other_column in columns {
        (other_row, other_column) <= (row, column)
          or not @is_home_over(placement, tiling, other_column, other_row)
      }
    }
}

// Says that a trace is right about each copy that could be over a pixel, if there could be several.
internal spec fn Outline.is_traced(
  self,
  placement: Placement,
  tiling: Tiling,
  trace: Trace,
  x: Int,
  y: Int,
) -> Bool {
  not @needs_trace(placement, tiling) or every row in repeats(y, tiling.window.height) {
    every column in repeats(x, tiling.window.width) {
      trace.is_over(column, row) == @is_home_over(placement, tiling, column, row)
    }
  }
}

internal spec fn Outline.needs_trace(self, placement: Placement, tiling: Tiling) -> Bool {
  home = tiling.home(placement)
  not tiling.window.has_room_for(tiling.region(home, home.size * @reach))
}

internal spec fn Outline.is_home_over(
  self,
  placement: Placement,
  tiling: Tiling,
  x: Int,
  y: Int,
) -> Bool {
  home = tiling.home(placement)
  tiling.region(home, home.size * @reach).has(x, y) and @is_over(home, x, y)
}

// Says that the center of a pixel is inside the shape, leaving aside any copies.
pub spec fn Outline.is_over(self, placement: Placement, x: Int, y: Int) -> Bool {
  opaque
  match @form {
    :disc => raster.is_in_disc(Point { x: placement.x, y: placement.y }, placement.size, x, y)
    :rings(rings) => {
      edges = rings.flat_map(ring => sides(ring.map(corner => placement.landing(corner))))
      raster.is_in_polygon(edges, x, y)
    }
  }
}
