// Helpers that turn spans and piles into something a test can read.

import fallen { Outline, Pile, Placement, Span, Window }

// Lists the pixels of some spans as (y, x), so that sorting them gives reading order.
pub fn pixels_of(spans: [Span]) -> List<(Int, Int)> {
  spans.flat_map(span => List.filled_by(span.size(), i => (span.y, span.start + i)))
}

pub fn pixels_where(window: Window, is_wanted: fn(Int, Int) -> Bool) -> List<(Int, Int)> {
  all = List.filled_by(window.area(), i => (i / window.width, i % window.width))
  all.filter(((y, x)) => is_wanted(x, y))
}

// Shows the payload of each pixel's owner.
pub fn picture(pile: Pile<Text>) -> Text {
  draw(pile.window(), (x, y) => pile.owner(x, y).map(i => pile.layers[i].payload) else ".")
}

pub fn footprint_picture(outline: Outline, placement: Placement, width: Int, height: Int) -> Text {
  window = Window(width, height)
  pixels = pixels_of(outline.footprint(placement, window))
  draw(window, (x, y) => if pixels.has((y, x)) { "#" } else { "." })
}

// Draws a character for each pixel, with a space between rows.
fn draw(window: Window, character: fn(Int, Int) -> Text) -> Text {
  rows = List.filled_by(window.height, y => List.filled_by(window.width, x => character(x, y)))
  rows.map(row => row.join("")).join(" ")
}
