// Windows that repeat across a floor, and the folding of the floor's pixels into the window.

import ./pixels { Span, Window, are_in_reading_order, has_pixel, overlaps }

// The directions in which a window repeats. Across is left to right, and down is top to bottom.
pub table Wrap | is_across: Bool | is_down: Bool {
  neither      | false           | false
  across       | true            | false
  down         | false           | true
  both         | true            | true
}

pub data Tiling { window: Window, wrap: Wrap }

// Within this limit, a shape that's centered in the window reaches no farther than the next tile.
pub fn Tiling.is_within_tile_limit(self, size: F64, reach: F64) -> Bool {
  (not @wrap.is_across or reaches_no_farther_than(size, reach, F64(@window.width)))
    and (not @wrap.is_down or reaches_no_farther_than(size, reach, F64(@window.height)))
}

// A caller may work the limit out either way, and rounding can make each refuse what the other
// allows.
fn reaches_no_farther_than(size: F64, reach: F64, length: F64) -> Bool {
  size * reach <= length or size <= length / reach
}

// Returns the pixel of the window that a pixel repeats. One beyond an edge that doesn't wrap stays
// beyond it.
pub fn Tiling.pixel(self, x: Int, y: Int) -> (Int, Int) {
  claim result.0 == if @wrap is :across | :both { x.floor_mod(@window.width) } else { x }
  claim result.1 == if @wrap is :down | :both { y.floor_mod(@window.height) } else { y }
  claim if @window.has(x, y) { result == (x, y) }

  // Most pixels are inside already, and are spared the divisions.
  if 0 <= x < @window.width and 0 <= y < @window.height { return (x, y) }
  column = if @wrap.is_across { x.floor_mod(@window.width) } else { x }
  row = if @wrap.is_down { y.floor_mod(@window.height) } else { y }
  (column, row)
}

// Moves spans into the window from the eight tiles around it, and joins those that then meet.
pub fn fold(spans: [Span], window: Window) -> List<Span> {
  proved require every span in spans { -window.height <= span.y < 2 * window.height }
  claim are_in_reading_order(result)
  claim every x: Int, y: Int {
    has_pixel(result, x, y) == (window.has(x, y) and has_repeat(spans, window, x, y))
  }

  var pieces = List<Span>()
  pieces.reserve(2 * spans.size)
  for span in spans { add_pieces(edit pieces, span, window) }
  pieces.sort_by(piece => (piece.y, piece.start))
  merge(pieces)
}

// Adds the pieces that a span folds into.
fn add_pieces(edit pieces: List<Span>, span: Span, window: Window) {
  proved require -window.height <= span.y < 2 * window.height
  claim every piece in pieces { piece.start < piece.end or (old pieces).has(piece) }
  claim every x: Int, y: Int {
    has_pixel(pieces, x, y)
      == (has_pixel(old pieces, x, y) or (window.has(x, y) and repeats_at(span, window, x, y)))
  }

  for shift in [-window.width, 0, window.width] {
    if piece_in_tile(span, shift, window) is some(piece) { pieces.push(piece) }
  }
}

// Returns just the spans that land on a wanted pixel when they're folded into the window.
pub fn folding_onto(spans: [Span], wanted: [Span], window: Window) -> List<Span> {
  proved require are_in_reading_order(spans) and are_in_reading_order(wanted)
  claim are_in_reading_order(result)
  claim every x: Int, y: Int {
    if window.has(x, y) and has_pixel(wanted, x, y) { agree_at(result, spans, window, x, y) }
  }

  spans.filter(span => folds_onto(span, wanted, window))
}

fn folds_onto(span: Span, wanted: [Span], window: Window) -> Bool {
  proved require are_in_reading_order(wanted)
  claim every x: Int, y: Int {
    if window.has(x, y) and has_pixel(wanted, x, y) and repeats_at(span, window, x, y) { result }
  }

  [-window.width, 0, window.width].any(shift => {
    piece_in_tile(span, shift, window) is some(piece) and overlaps(wanted, piece)
  })
}

// Returns the piece of a span that's in the tile `shift` pixels to the right, moved into the
// window.
fn piece_in_tile(span: Span, shift: Int, window: Window) -> Span? {
  (start, end) = (max(span.start - shift, 0), min(span.end - shift, window.width))
  if start < end { Span { y: span.y.floor_mod(window.height), start, end } } else { none }
}

// Says that a span has a pixel, or the same pixel of one of the eight tiles around it.
spec fn repeats_at(span: Span, window: Window, x: Int, y: Int) -> Bool {
  (span.y == y - window.height or span.y == y or span.y == y + window.height)
    and (span.has(x - window.width, span.y)
      or span.has(x, span.y)
      or span.has(x + window.width, span.y))
}

spec fn has_repeat(spans: [Span], window: Window, x: Int, y: Int) -> Bool {
  any span in spans { repeats_at(span, window, x, y) }
}

// Says that two lists of spans have the same repeats of a pixel.
pub spec fn agree_at(spans: [Span], others: [Span], window: Window, x: Int, y: Int) -> Bool {
  every row in repeats(y, window.height) {
    every column in repeats(x, window.width) {
      has_pixel(spans, column, row) == has_pixel(others, column, row)
    }
  }
}

pub spec fn repeats(pixel: Int, period: Int) -> [Int] { [pixel - period, pixel, pixel + period] }

// Joins the spans that touch or overlap, given in the order of their first pixels.
fn merge(pieces: [Span]) -> List<Span> {
  proved require every piece in pieces { piece.start < piece.end }
  proved require every j in 0..pieces.size {
    every i in 0..j {
      (pieces[i].y, pieces[i].start) <= (pieces[j].y, pieces[j].start)
    }
  }

  claim are_in_reading_order(result)
  claim every x: Int, y: Int { has_pixel(result, x, y) == has_pixel(pieces, x, y) }

  var spans = List<Span>()
  spans.reserve(pieces.size)
  for i, piece in pieces {
    // The spans have just the pixels of the pieces so far, and none starts after the next piece.
    invariant every x: Int, y: Int { has_pixel(spans, x, y) == has_pixel(pieces[..i], x, y) }
    invariant i == pieces.size
      or every span in spans { (span.y, span.start) <= (pieces[i].y, pieces[i].start) }

    if edit spans.last() is some(last) and last.y == piece.y and piece.start <= last.end {
      last.end = max(last.end, piece.end)
    } else {
      spans.push(piece)
    }
  }

  spans
}
