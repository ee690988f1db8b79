// Finds the pixels that a shape is over, which are those whose centers are inside it.

import ./geometry { Edge, Point }
import ./pixels { Span, Window }

// Returns the pixels inside some closed rings of edges, by the even-odd rule, in reading order.
pub fn polygon_spans(edges: [Edge], window: Window) -> List<Span> {
  crossed = edges.map(edge => rows_between(edge.top.y, edge.bottom.y, window))
  first_row = crossed.min_by(rows => rows.start)?.start else return []
  end_row = crossed.max_by(rows => rows.end)?.end else return []

  // This is a counting sort of the crossings by row. Each row's cursor starts where its crossings
  // begin in `columns`, and so finishes where they end.
  var cursors = List.filled(end_row - first_row, 0), total = 0
  for rows in crossed {
    for y in rows.start..rows.end { cursors[y - first_row] += 1 }
  }

  for edit cursor in cursors { (cursor, total) = (total, total + cursor) }

  var columns = List.filled(total, 0)
  for i, edge in edges {
    for y in crossed[i].start..crossed[i].end {
      columns[cursors[y - first_row]] = first_pixel_from(edge.x_at(F64(y) + 0.5), window.width)
      cursors[y - first_row] += 1
    }
  }

  var spans = List<Span>(), begin = 0
  spans.reserve(total / 2)
  for i, end in cursors {
    add_row(edit spans, first_row + i, edit columns[begin..end])
    begin = end
  }

  spans
}

// Closed rings cross a row an even number of times, so its crossings pair up into spans.
fn add_row(edit spans: List<Span>, y: Int, edit columns: [Int]) {
  if columns.size == 2 {
    (left, right) = (min(columns[0], columns[1]), max(columns[0], columns[1]))
    add_span(edit spans, Span { y, start: left, end: right })
    return
  }

  columns.sort()
  for i in 0..columns.size by 2 {
    add_span(edit spans, Span { y, start: columns[i], end: columns[i + 1] })
  }
}

pub fn disc_spans(center: Point, radius: F64, window: Window) -> List<Span> {
  var spans = List<Span>()
  rows = rows_between(center.y - radius, center.y + radius, window)
  spans.reserve(rows.end - rows.start)
  for y in rows.start..rows.end {
    rise = (F64(y) + 0.5 - center.y).abs()
    if rise >= radius { continue }
    half_width = ((radius - rise) * (radius + rise)).sqrt()
    start = first_pixel_from(center.x - half_width, window.width)
    end = first_pixel_from(center.x + half_width, window.width)
    add_span(edit spans, Span { y, start, end })
  }

  spans
}

// Adds a span unless it's empty, and joins it to the last one if they touch.
fn add_span(edit spans: List<Span>, span: Span) {
  if span.start >= span.end { return }
  if edit spans.last() is some(last) and last.y == span.y and last.end == span.start {
    last.end = span.end
  } else {
    spans.push(span)
  }
}

data Rows { start: Int, end: Int }

// Returns the rows whose centers are at or below `top`, and above `bottom`.
fn rows_between(top: F64, bottom: F64, window: Window) -> Rows {
  Rows { start: first_pixel_from(top, window.height), end: first_pixel_from(bottom, window.height) }
}

// Returns the first of `count` pixels whose center is at or past a position, or `count` if none is.
fn first_pixel_from(position: F64, count: Size) -> Int {
  (position - 0.5).ceil().to_int_clamped(0, count)
}
