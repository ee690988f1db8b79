// Windows and runs of pixels. Column x counts from the left, and row y from the top.

import ./problem { Problem }

// Every layer owns a pixel, so within this limit the number of layers fits in a u32.
const max_area = (1 << 32) - 1

pub type Window { pub readonly width: Int, pub readonly height: Int }
  where 1 <= width <= max_area and 1 <= height <= max_area and width * height <= max_area

pub fn Window.new(width: Int, height: Int) -> Window fails Problem {
  claim succeeds == (width >= 1 and height >= 1 and width * height < 1 << 32)
  claim if succeeds { result.width == width and result.height == height }

  if width < 1 or height < 1 or width > max_area / height { fail :bad_window }
  Window { width, height }
}

pub fn Window.area(self) -> Int { @width * @height }

pub spec fn Window.has(self, x: Int, y: Int) -> Bool { 0 <= x < @width and 0 <= y < @height }

pub spec fn Window.count(self, is_counted: fn(Int, Int) -> Bool) -> Int {
  range_list(0, @height).sum(y => range_list(0, @width).count(x => is_counted(x, y)))
}

// Says whether a span has some pixels, all of which are in the window.
internal fn Window.holds(self, span: Span) -> Bool {
  0 <= span.y < @height and 0 <= span.start < span.end <= @width
}

internal fn Window.encloses(self, region: Region) -> Bool {
  0 <= region.left and region.right <= @width and 0 <= region.top and region.bottom <= @height
}

// In a region that's no larger than the window, no pixel comes twice when the window repeats.
internal fn Window.has_room_for(self, region: Region) -> Bool {
  region.right - region.left <= @width and region.bottom - region.top <= @height
}

// A rectangle of pixels, which leaves out `right` and `bottom`. It may stick out of a window by up
// to the window's own width and height.
pub data Region { left: Int, top: Int, right: Int, bottom: Int }
  where -max_area <= left <= right <= 2 * max_area and -max_area <= top <= bottom <= 2 * max_area

pub fn Region.has(self, x: Int, y: Int) -> Bool { @left <= x < @right and @top <= y < @bottom }

// The pixels of row y from `start` up to, but not including, `end`.
pub data Span { y: Int, start: Int, end: Int }

pub fn Span.size(self) -> Int { @end - @start }

pub spec fn Span.has(self, x: Int, y: Int) -> Bool { y == @y and @start <= x < @end }

pub spec fn has_pixel(spans: [Span], x: Int, y: Int) -> Bool {
  any span in spans { span.has(x, y) }
}

// Says whether a span shares a pixel with any of some others.
pub fn overlaps(spans: [Span], span: Span) -> Bool {
  proved require are_in_reading_order(spans)
  claim result == any other in spans {
    other.y == span.y and other.start < span.end and span.start < other.end
  }

  next = spans.partition_point(other => (other.y, other.end) <= (span.y, span.start))
  spans.get(next) is some(other) and other.y == span.y and other.start < span.end
}

// Says that some spans are in reading order, that none is empty, and that no two touch in a row.
pub spec fn are_in_reading_order(spans: [Span]) -> Bool {
  (every span in spans { span.start < span.end }) and every j in 0..spans.size {
    every i in 0..j { spans[i].is_before(spans[j]) }
  }
}

pub spec fn Span.is_before(self, other: Span) -> Bool {
  @y < other.y or (@y == other.y and @end < other.start)
}
