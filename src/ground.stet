// Keeps the owner of each pixel, and the spans that are still uncovered.

import ./pixels { Span, Window }

// A run of uncovered pixels in a row, from `start` up to, but not including, `end`.
data Gap { start: u32, end: u32 }

// The gaps let a shape pass over covered ground without reading its pixels.
type Row { owners: List<u32?>, gaps: List<Gap> }

pub type Ground { pub readonly window: Window, rows: List<Row>, pub readonly covered_area: Int }

pub fn Ground.new(window: Window) -> Ground {
  row = Row {
    owners: List.filled(window.width, none),
    gaps: [Gap { start: 0, end: u32(window.width) }],
  }

  Ground { window, rows: List.filled(window.height, row), covered_area: 0 }
}

// Returns none for a pixel that's uncovered or outside the window.
pub fn Ground.owner(self, x: Int, y: Int) -> u32? {
  row = try @rows.get(y)
  try row.owners.get(x)
}

pub fn Ground.owners_in(self, span: Span) -> [u32?] { @rows[span.y].owners[span.start..span.end] }

pub fn Ground.owners(self) -> List<u32?> {
  var owners = List<u32?>()
  owners.reserve_exact(@window.area())
  for row in @rows { owners.extend(row.owners) }
  owners
}

pub fn Ground.uncovered(self) -> List<Span> {
  var spans = List<Span>()
  for y, row in @rows {
    for gap in row.gaps { spans.push(Span { y, start: gap.start, end: gap.end }) }
  }

  spans
}

// Gives an owner the uncovered pixels of a footprint, and returns them in the footprint's order.
pub fn Ground.slip_under(edit self, footprint: [Span], owner: u32) -> List<Span> {
  var won = List<Span>()
  for span in footprint {
    @covered_area += @rows[span.y].slip_under(span, owner, edit won)
  }

  won
}

// Returns how many pixels the owner won, and adds their spans to `won`.
fn Row.slip_under(edit self, span: Span, owner: u32, edit won: List<Span>) -> Int {
  first = @gaps.partition_point(gap => gap.end <= span.start)
  var past = first, area = 0
  while past < @gaps.size and @gaps[past].start < span.end {
    gap = @gaps[past]
    piece = Span {
      y: span.y,
      start: max(Int(gap.start), span.start),
      end: min(Int(gap.end), span.end),
    }

    @owners[piece.start..piece.end].fill(owner)
    won.push(piece)
    area += piece.size()
    past += 1
  }

  if first < past { cut_out(edit @gaps, first, past, span) }
  area
}

// Replaces the gaps that a span meets with whatever sticks out at either end of it. The later gaps
// move only if the number of gaps changes.
fn cut_out(edit gaps: List<Gap>, first: Int, past: Int, span: Span) {
  (start, end) = (u32(span.start), u32(span.end))
  keeps_left = gaps[first].start < start
  keeps_right = end < gaps[past - 1].end
  if keeps_left and keeps_right and first + 1 == past {
    gaps.insert(past, Gap { start: end, end: gaps[first].end })
    gaps[first].end = start
    return
  }

  if keeps_left { gaps[first].end = start }
  if keeps_right { gaps[past - 1].start = end }
  gaps.remove_range(first + Int(keeps_left), past - Int(keeps_right))
}
