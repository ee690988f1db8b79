// Draws a shape in a window that may wrap, and chooses among its copies.
//
// Where a window wraps, a shape has a copy in every tile. They're never drawn one by one. The home
// copy, which is the one that's centered in the window, is drawn whole, and what sticks out is
// folded back in. That moves whole pixels, so rounding can't open a seam.
//
// So another copy is over a pixel if the home copy is over the same pixel of another tile. The
// farther down or right that tile is, the farther up or left is the copy that it stands for.

import ./geometry { Placement, Point }
import ./outline { Outline }
import ./pixels { Region, Span, Window, are_in_reading_order, has_pixel, overlaps }
import ./problem { Problem }
import ./tiling { Tiling, agree_at, fold, folding_onto, repeats }

// All the copies of one shape. In a window that doesn't wrap, there's only the home copy.
pub data Copies { outline: read Outline, placement: Placement, tiling: Tiling }

// The home copy, and the pixels that matter to it.
data Home { placement: Placement, region: Region }

// This runs for every drop and every pixel of a texture, where a call would cost about 2%.
inline fn Copies.home(self) -> Home {
  placement = home_placement(@placement, @tiling)
  Home { placement, region: home_region(placement, placement.size * @outline.reach, @tiling) }
}

// Moves a shape's center to within the window, in each direction that wraps.
fn home_placement(placement: Placement, tiling: Tiling) -> Placement {
  claim identical((result.size, result.angle), (placement.size, placement.angle))
  claim if tiling.wrap is :neither | :down { identical(result.x, placement.x) }
  claim if tiling.wrap is :neither | :across { identical(result.y, placement.y) }

  Tiling { window, wrap } = tiling
  Placement {
    ..placement,
    x: if wrap.is_across { placement.x.floor_mod(F64(window.width)) } else { placement.x },
    y: if wrap.is_down { placement.y.floor_mod(F64(window.height)) } else { placement.y },
  }
}

// The pixels that matter stop at an edge that doesn't wrap, and otherwise go as far as the shape
// reaches.
fn home_region(home: Placement, reach: F64, tiling: Tiling) -> Region {
  claim tiling.wrap.is_across or (result.left == 0 and result.right == tiling.window.width)
  claim tiling.wrap.is_down or (result.top == 0 and result.bottom == tiling.window.height)
  claim -tiling.window.width <= result.left and result.right <= 2 * tiling.window.width
  claim -tiling.window.height <= result.top and result.bottom <= 2 * tiling.window.height

  Tiling { window: Window { width, height }, wrap } = tiling
  (left, right) = if wrap.is_across { pixels_near(home.x, reach, width) } else { (0, width) }
  (top, bottom) = if wrap.is_down { pixels_near(home.y, reach, height) } else { (0, height) }
  Region { left, top, right, bottom }
}

// Rounding outward leaves half a pixel to spare, which is far more than an edge can be off by.
fn pixels_near(center: F64, reach: F64, period: Int) -> (Int, Int) {
  start = (center - reach).floor().to_int_clamped(-period, period)
  (start, (center + reach).ceil().to_int_clamped(start, 2 * period))
}

// The footprint has the window's pixels that any copy is over.
pub data Drawing { footprint: List<Span>, trace: Trace }

// Remembers which copies are over a footprint's pixels, since working that out again would mean
// going through all the outline's corners.
pub type Trace =
  // The shape is so small for the tile that only one copy can reach any pixel.
  | one_copy
  // These are the home copy's spans, as they were before they were folded into the window.
  | several_copies(List<Span>)

pub fn Copies.draw(self) -> Drawing fails Problem {
  claim succeeds
    == (@outline.allows(@placement)
      and @outline.fits_tile(@placement.size, @tiling.window, @tiling.wrap))
  claim if succeeds {
    are_in_reading_order(result.footprint) and result.trace.is_in_order()
  }

  claim if succeeds {
    every x: Int, y: Int { has_pixel(result.footprint, x, y) == @are_over(x, y) }
  }

  claim if succeeds {
    match result.trace {
      :one_copy => @tiling.window.has_room_for(@reached_region())
      :several_copies(spans) => every x: Int, y: Int {
        has_pixel(spans, x, y) == @is_home_over(x, y)
      }
    }
  }

  Placement { x, y, size, angle } = @placement
  is_finite = x.is_finite() and y.is_finite() and angle.is_finite()
  if not is_finite or not @outline.is_within_reach_and_tile_limits(size, @tiling) {
    fail :bad_placement
  }

  Home { placement, region } = @home()
  spans = @outline.spans_in(placement, region)
  prove every span in spans { region.top <= span.y < region.bottom } by {
    prove has_pixel(spans, span.start, span.y)
  }

  window = @tiling.window
  if window.encloses(region) { return Drawing { footprint: spans, trace: :one_copy } }
  footprint = fold(spans, window)
  if window.has_room_for(region) { return Drawing { footprint, trace: :one_copy } }
  Drawing { footprint, trace: :several_copies(spans) }
}

// Keeps just what's needed for the visible pixels, so a layer that shows little takes little
// memory.
pub fn Trace.narrowed_to(self, visible: [Span], window: Window) -> Trace {
  proved require @is_in_order() and are_in_reading_order(visible)
  claim result.is_in_order()
  claim (result is :one_copy) == (self is :one_copy)
  claim if self is :several_copies(all) and result is :several_copies(kept) {
    every x: Int, y: Int {
      if window.has(x, y) and has_pixel(visible, x, y) { agree_at(kept, all, window, x, y) }
    }
  }

  match self {
    :one_copy => :one_copy
    :several_copies(spans) => :several_copies(folding_onto(spans, visible, window))
  }
}

// Returns where a pixel of the window is on the outline, or none if no copy is over it. This draws
// the outline as a footprint does, so that the two can't disagree on a tie.
pub fn Copies.find_point(self, x: Int, y: Int) -> Point? {
  proved require @tiling.window.has(x, y)
  claim (result is not none) == @are_over(x, y)
  claim if result is some(point) { @is_on_first_copy(point, x, y) }

  home = @home()
  home.first_point(@tiling.window, x, y, (column, row) => home.is_over(@outline, column, row))
}

// Gives the same answer without drawing the outline, for a pixel that some copy is known to be
// over.
pub fn Copies.find_traced_point(self, trace: Trace, x: Int, y: Int) -> Point? {
  proved require @are_over(x, y) and trace.is_in_order() and @are_traced(trace, x, y)
  claim result is not none
  claim if result is some(point) { @is_on_first_copy(point, x, y) }

  @home().first_point(@tiling.window, x, y, (column, row) => trace.has(column, row))
}

// Says whether the home copy is over a pixel that it can reach, and that repeats a traced one.
fn Trace.has(self, x: Int, y: Int) -> Bool {
  proved require @is_in_order()
  claim result == if self is :several_copies(spans) { has_pixel(spans, x, y) } else { true }

  match self {
    :one_copy => true
    :several_copies(spans) => overlaps(spans, Span { y, start: x, end: x + 1 })
  }
}

// Tries the copies that can reach a pixel, from the highest down and from left to right, and
// returns where the pixel is on the first that's over it.
fn Home.first_point(self, window: Window, x: Int, y: Int, is_over: fn(Int, Int) -> Bool) -> Point? {
  for row in [y + window.height, y, y - window.height] {
    for column in [x + window.width, x, x - window.width] {
      if @region.has(column, row) and is_over(column, row) {
        return @placement.to_outline(column, row)
      }
    }
  }

  none
}

fn Home.is_over(self, outline: Outline, x: Int, y: Int) -> Bool {
  claim result == outline.is_over(@placement, x, y)

  spans = outline.spans_in(@placement, Region { left: x, top: y, right: x + 1, bottom: y + 1 })
  prove spans.is_empty() or has_pixel(spans, spans[0].start, spans[0].y)
  not spans.is_empty()
}

// Says that a pixel is in the window, and that some copy is over it.
pub spec fn Copies.are_over(self, x: Int, y: Int) -> Bool {
  @tiling.window.has(x, y) and any row in repeats(y, @tiling.window.height) {
    any column in repeats(x, @tiling.window.width) { @is_home_over(column, row) }
  }
}

// Says that a point is where a pixel is on the highest copy that's over it, and of those the
// leftmost.
pub spec fn Copies.is_on_first_copy(self, point: Point, x: Int, y: Int) -> Bool {
  any column: Int, row: Int {
    @is_first_copy(x, y, column, row)
      and identical(point, home_placement(@placement, @tiling).to_outline(column, row))
  }
}

// Says that (column, row) repeats (x, y), and is the last pixel under the home copy that does.
spec fn Copies.is_first_copy(self, x: Int, y: Int, column: Int, row: Int) -> Bool {
  (columns, rows) = (repeats(x, @tiling.window.width), repeats(y, @tiling.window.height))
  columns.has(column) and rows.has(row) and @is_home_over(column, row) and every other_row in rows {
    every other_column in columns {
      (other_row, other_column) <= (row, column) or not @is_home_over(other_column, other_row)
    }
  }
}

// Says that a trace is right about each copy that could be over a pixel.
pub spec fn Copies.are_traced(self, trace: Trace, x: Int, y: Int) -> Bool {
  match trace {
    :one_copy => @tiling.window.has_room_for(@reached_region())
    :several_copies(spans) => every row in repeats(y, @tiling.window.height) {
      every column in repeats(x, @tiling.window.width) {
        has_pixel(spans, column, row) == @is_home_over(column, row)
      }
    }
  }
}

spec fn Copies.is_home_over(self, x: Int, y: Int) -> Bool {
  @reached_region().has(x, y) and @outline.is_over(home_placement(@placement, @tiling), x, y)
}

spec fn Copies.reached_region(self) -> Region {
  home = home_placement(@placement, @tiling)
  home_region(home, home.size * @outline.reach, @tiling)
}

pub spec fn Trace.is_in_order(self) -> Bool {
  if self is :several_copies(spans) { are_in_reading_order(spans) } else { true }
}
