// Finds the pixels of a region that a shape is over, which are those whose centers are inside it.

part proofs/raster

import ./geometry { Edge, Point }
import ./pixels { Region, Span, are_in_reading_order, has_pixel }

// Returns the pixels inside some closed rings of edges, by the even-odd rule, in reading order.
pub fn polygon_spans(edges: [Edge], region: Region) -> List<Span> {
  claim are_in_reading_order(result)
  claim every x: Int, y: Int {
    has_pixel(result, x, y) == (region.has(x, y) and is_in_polygon(edges, x, y))
  }

  crossed = edges.map(edge => rows_between(edge.top.y, edge.bottom.y, region))
  first_row = crossed.min_by(rows => rows.start)?.start else return []
  end_row = crossed.max_by(rows => rows.end)?.end else return []

  prove every x: Int, y: Int {
    first_row <= y < end_row or not (region.has(x, y) and is_in_polygon(edges, x, y))
  }

  // This is a counting sort of the crossings by row. Each row's cursor starts where its crossings
  // begin in `columns`, and so finishes where they end.
  var cursors = count_by_row(crossed, first_row, end_row)
  spec counts = cursors
  prove every r, count in counts { count == crossings(edges, first_row + r, region).size } by {
    count_crossings(crossed, edges, first_row + r, region)
  }

  total = replace_with_starts(edit cursors)
  spec starts = cursors
  var columns = List.filled(total, 0)
  for i, edge in edges {
    invariant every r, start in starts {
      is_run(columns, start, cursors[r], crossings(edges[..i], first_row + r, region))
    }

    // No row's crossings run over into the next row's.
    prove every r, count in counts {
      crossings(edges[..i + 1], first_row + r, region).size <= count
    } by {
      crossings_grow(edges, i + 1, first_row + r, region)
    }

    prove every r in 0..starts.size {
      crossings(edges[..i + 1], first_row + r, region)
        == crossings(edges[..i], first_row + r, region) + crossing(edge, first_row + r, region)
    }

    for y in crossed[i].start..crossed[i].end {
      invariant every r, start in starts {
        if first_row + r < y {
          is_run(columns, start, cursors[r], crossings(edges[..i + 1], first_row + r, region))
        } else {
          is_run(columns, start, cursors[r], crossings(edges[..i], first_row + r, region))
        }
      }

      columns[cursors[y - first_row]] =
        first_pixel_from(edge.x_at(F64(y) + 0.5), region.left, region.right)
      cursors[y - first_row] += 1
    }
  }

  var spans = List<Span>(), begin = 0
  spans.reserve(total / 2)
  for i, end in cursors {
    invariant columns.size == total and (i == starts.size or begin == starts[i])
    invariant every r in i..starts.size {
      is_run(columns, starts[r], cursors[r], crossings(edges, first_row + r, region))
    }

    invariant every x: Int, y: Int {
      has_pixel(spans, x, y)
        == (y < first_row + i and region.has(x, y) and is_in_polygon(edges, x, y))
    }

    prove columns[begin..end] == crossings(edges, first_row + i, region)
    prove every x in region.left..region.right {
      (count_up_to(columns[begin..end], x) % 2 == 1)
        == (region.has(x, first_row + i) and is_in_polygon(edges, x, first_row + i))
    } by {
      count_left(edges, x, first_row + i, region)
    }

    // Left of the region there are no crossings, and right of it there's an even number.
    prove every x: Int { x >= region.left or count_up_to(columns[begin..end], x) == 0 }
    prove every x: Int {
      x < region.right or count_up_to(columns[begin..end], x) == end - begin
    }

    add_row(edit spans, first_row + i, edit columns[begin..end])
    begin = end
  }

  spans
}

// Counts how many of the ranges have each row from `first_row` up to `end_row`.
fn count_by_row(crossed: [Rows], first_row: Int, end_row: Int) -> List<Int> {
  claim result.size == end_row - first_row
  claim every r, count in result { count == crossed.count(rows => rows.has(first_row + r)) }

  var counts = List.filled(end_row - first_row, 0)
  for rows in crossed {
    for y in rows.start..rows.end { counts[y - first_row] += 1 }
  }

  counts
}

// Replaces each count with the sum of those before it, and returns the sum of them all.
fn replace_with_starts(edit counts: [Int]) -> Int {
  proved require every count in counts { count >= 0 }
  claim are_starts(counts, old counts, result)

  var total = 0
  for i in 0..counts.size { (counts[i], total) = (total, total + counts[i]) }
  total
}

// Closed rings cross a row an even number of times, so its crossings pair up into spans.
fn add_row(edit spans: List<Span>, y: Int, edit columns: [Int]) {
  proved require are_in_reading_order(spans) and every span in spans { span.y < y }
  claim are_in_reading_order(spans) and every span in spans { span.y <= y }
  claim columns.size % 2 == 0
  claim every px: Int, py: Int {
    has_pixel(spans, px, py)
      == (has_pixel(old spans, px, py) or (py == y and count_up_to(old columns, px) % 2 == 1))
  }

  if columns.size == 2 {
    (left, right) = (min(columns[0], columns[1]), max(columns[0], columns[1]))
    add_span(edit spans, Span { y, start: left, end: right })
    return
  }

  // The pairs are rounded up, so that an odd crossing would panic and not be lost.
  columns.sort()
  for pair in 0..(columns.size + 1) / 2 {
    invariant every px: Int, py: Int {
      has_pixel(spans, px, py)
        == (has_pixel(old spans, px, py)
          or (py == y and count_up_to(columns[..2 * pair], px) % 2 == 1))
    }

    add_span(edit spans, Span { y, start: columns[2 * pair], end: columns[2 * pair + 1] })
  }
}

pub fn disc_spans(center: Point, radius: F64, region: Region) -> List<Span> {
  claim are_in_reading_order(result)
  claim every x: Int, y: Int {
    has_pixel(result, x, y) == (region.has(x, y) and is_in_disc(center, radius, x, y))
  }

  var spans = List<Span>()
  rows = rows_between(center.y - radius, center.y + radius, region)
  spans.reserve(rows.end - rows.start)
  for y in rows.start..rows.end {
    invariant every px: Int, py: Int {
      has_pixel(spans, px, py)
        == (py < y and region.has(px, py) and is_in_disc(center, radius, px, py))
    }

    rise = (F64(y) + 0.5 - center.y).abs()
    if rise >= radius { continue }
    half_width = ((radius - rise) * (radius + rise)).sqrt()
    start = first_pixel_past(center.x - half_width, region.left, region.right)
    end = first_pixel_from(center.x + half_width, region.left, region.right)
    add_span(edit spans, Span { y, start, end })
  }

  spans
}

// Adds a span unless it's empty, and joins it to the last one if they touch.
fn add_span(edit spans: List<Span>, span: Span) {
  proved require are_in_reading_order(spans)
  proved require every earlier in spans {
    earlier.y < span.y or (earlier.y == span.y and earlier.end <= span.start)
  }

  claim are_in_reading_order(spans)
  claim every each in spans {
    (old spans).has(each) or (each.y == span.y and each.end == span.end)
  }

  claim every x: Int, y: Int {
    has_pixel(spans, x, y) == (has_pixel(old spans, x, y) or span.has(x, y))
  }

  if span.start >= span.end { return }
  if edit spans.last() is some(last) and last.y == span.y and last.end == span.start {
    last.end = span.end
  } else {
    spans.push(span)
  }
}

data Rows { start: Int, end: Int }

// Returns the rows whose centers are at or below `top`, and above `bottom`.
fn rows_between(top: F64, bottom: F64, region: Region) -> Rows {
  Rows {
    start: first_pixel_from(top, region.top, region.bottom),
    end: first_pixel_from(bottom, region.top, region.bottom),
  }
}

// Returns the first pixel in `start..end` whose center is at or past a position, or else `end`.
fn first_pixel_from(position: F64, start: Int, end: Int) -> Int {
  require -(1 << 32) < start <= end < 1 << 33
  claim start <= result <= end
  claim every pixel in start..end { (pixel < result) == is_before(pixel, position) }

  prove every pixel in start..end {
    (F64(pixel) < (position - 0.5).ceil()) == is_before(pixel, position)
  } by {
    ceil_passes(position - 0.5, pixel)
  }

  (position - 0.5).ceil().to_int_clamped(start, end)
}

// Does the same, but passes over a pixel whose center is exactly at the position.
fn first_pixel_past(position: F64, start: Int, end: Int) -> Int {
  require -(1 << 32) < start <= end < 1 << 33
  claim start <= result <= end
  claim every pixel in start..end { (pixel >= result) == is_past(pixel, position) }

  first = first_pixel_from(position, start, end)
  if first < end and F64(first) == position - 0.5 { first + 1 } else { first }
}

// Says that the center of a column or a row comes before a position.
spec fn is_before(pixel: Int, position: F64) -> Bool { F64(pixel) < position - 0.5 }

spec fn is_past(pixel: Int, position: F64) -> Bool {
  not is_before(pixel, position) and F64(pixel) != position - 0.5
}

// Says that the center of a column or a row is at or past `from`, and before `to`.
spec fn has_center_between(pixel: Int, from: F64, to: F64) -> Bool {
  not is_before(pixel, from) and is_before(pixel, to)
}

// A pixel is in a disc if its center is on the chord that runs along the middle of its row, and at
// neither end of it.
pub spec fn is_in_disc(center: Point, radius: F64, x: Int, y: Int) -> Bool {
  rise = (F64(y) + 0.5 - center.y).abs()
  half_chord = ((radius - rise) * (radius + rise)).sqrt()
  has_center_between(y, center.y - radius, center.y + radius)
    and not (rise >= radius)
    and is_past(x, center.x - half_chord)
    and is_before(x, center.x + half_chord)
}

// A pixel is in a polygon if an odd number of edges cross its row at or left of its center.
pub spec fn is_in_polygon(edges: [Edge], x: Int, y: Int) -> Bool {
  edges.count(edge => passes_left_of(edge, x, y)) % 2 == 1
}

spec fn passes_left_of(edge: Edge, x: Int, y: Int) -> Bool {
  has_center_between(y, edge.top.y, edge.bottom.y) and not is_before(x, edge.x_at(F64(y) + 0.5))
}
