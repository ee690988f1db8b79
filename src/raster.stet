// Finds the pixels that a shape is over, which are those whose centers are inside it.

import ./geometry { Edge, Point }
import ./pixels { Span, Window }

// Returns the pixels inside some closed rings of edges, by the even-odd rule, in reading order.
pub fn polygon_spans(edges: [Edge], window: Window) -> List<Span> {
  var crossings = List<(Int, Int)>()
  for edge in edges {
    first_row = first_pixel_from(edge.top.y, window.height)
    for y in first_row..first_pixel_from(edge.bottom.y, window.height) {
      crossings.push((y, first_pixel_from(edge.x_at(F64(y) + 0.5), window.width)))
    }
  }

  // Closed rings cross each row an even number of times, so the crossings pair up.
  crossings.sort()
  var spans = List<Span>()
  for i in 0..crossings.size by 2 {
    (y, start) = crossings[i]
    add_span(edit spans, Span { y, start, end: crossings[i + 1].1 })
  }

  spans
}

pub fn disc_spans(center: Point, radius: F64, window: Window) -> List<Span> {
  var spans = List<Span>()
  first_row = first_pixel_from(center.y - radius, window.height)
  for y in first_row..first_pixel_from(center.y + radius, window.height) {
    rise = (F64(y) + 0.5 - center.y).abs()
    if rise >= radius { continue }
    half_width = ((radius - rise) * (radius + rise)).sqrt()
    start = first_pixel_from(center.x - half_width, window.width)
    end = first_pixel_from(center.x + half_width, window.width)
    add_span(edit spans, Span { y, start, end })
  }

  spans
}

// Adds a span unless it's empty, and joins it to the last one if they touch.
fn add_span(edit spans: List<Span>, span: Span) {
  if span.start >= span.end { return }
  if edit spans.last() is some(last) and last.y == span.y and last.end == span.start {
    last.end = span.end
  } else {
    spans.push(span)
  }
}

// Returns the first of `count` pixels whose center is at or past a position, or `count` if none is.
fn first_pixel_from(position: F64, count: Size) -> Int {
  (position - 0.5).ceil().to_int_clamped(0, count)
}
