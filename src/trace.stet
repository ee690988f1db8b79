// Remembers which copies of a layer are over the pixels that it shows, since working that out again
// would mean going through all its outline's corners.

import ./pixels { Span, Window, are_in_reading_order, has_pixel, overlaps }
import ./tiling { folds_onto, repeats }

// Some of the spans of a shape's home copy, as they were before they were folded into the window.
pub type Trace { spans: List<Span> }
  claim are_in_reading_order(@spans)

// Keeps just the spans that fold onto some visible pixel, so a layer that shows little takes little
// memory.
pub fn Trace.new(unfolded: [Span], visible: [Span], window: Window) -> Trace {
  proved require are_in_reading_order(unfolded) and are_in_reading_order(visible)
  claim every x: Int, y: Int {
    if window.has(x, y) and has_pixel(visible, x, y) {
      every row in repeats(y, window.height) {
        every column in repeats(x, window.width) {
          result.is_over(column, row) == has_pixel(unfolded, column, row)
        }
      }
    }
  }

  Trace { spans: unfolded.filter(span => folds_onto(span, visible, window)) }
}

pub spec fn Trace.is_over(self, x: Int, y: Int) -> Bool { has_pixel(@spans, x, y) }

pub fn Trace.has(self, x: Int, y: Int) -> Bool {
  claim result == @is_over(x, y)

  overlaps(@spans, Span { y, start: x, end: x + 1 })
}
