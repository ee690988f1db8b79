// Keeps the owner of each pixel, and the spans that are still uncovered.

import ./pixels { Span, Window, are_in_reading_order, has_pixel }

// A run of uncovered pixels in a row, from `start` up to, but not including, `end`.
data Gap { start: u32, end: u32 }

// The gaps let a shape pass over covered ground without reading its pixels.
type Row { owners: List<u32?>, gaps: List<Gap> }
  claim are_in_order(@gaps) and every gap in @gaps { gap.end <= @owners.size }
  claim every x, owner in @owners { (owner is none) == is_in_gap(@gaps, x) }

pub type Ground { pub readonly window: Window, rows: List<Row>, pub readonly covered_area: Int }
  claim @rows.size == @window.height and every row in @rows { row.owners.size == @window.width }
  claim @covered_area == @rows.sum(row => owned_count(row.owners))

pub fn Ground.new(window: Window) -> Ground {
  claim result.window == window and result.covered_area == 0
  claim every x: Int, y: Int { result.owner(x, y) is none }

  row = Row {
    owners: List.filled(window.width, none),
    gaps: [Gap { start: 0, end: u32(window.width) }],
  }

  Ground { window, rows: List.filled(window.height, row), covered_area: 0 }
}

// Returns none for a pixel that's uncovered or outside the window.
pub fn Ground.owner(self, x: Int, y: Int) -> u32? {
  row = try @rows.get(y)
  try row.owners.get(x)
}

pub fn Ground.owners_in(self, span: Span) -> [u32?] { @rows[span.y].owners[span.start..span.end] }

pub fn Ground.owners(self) -> List<u32?> {
  claim @is_mapped_by(result)

  var owners = List<u32?>()
  owners.reserve_exact(@window.area())
  for done, row in @rows {
    invariant owners.size == done * @window.width

    owners.extend(row.owners)
  }

  owners
}

// Says that a list has the owner of each pixel, row by row.
pub spec fn Ground.is_mapped_by(self, owners: [u32?]) -> Bool {
  owners.size == @window.width * @window.height and every y in 0..@window.height {
    every x in 0..@window.width { owners.get(y * @window.width + x) == some(@owner(x, y)) }
  }
}

pub fn Ground.uncovered(self) -> List<Span> {
  claim are_in_reading_order(result)
  claim every x: Int, y: Int {
    has_pixel(result, x, y) == (@window.has(x, y) and @owner(x, y) is none)
  }

  var spans = List<Span>()
  for y, row in @rows {
    invariant every px: Int, py: Int {
      has_pixel(spans, px, py) == (py < y and @window.has(px, py) and @owner(px, py) is none)
    }

    spec above = spans
    for i, gap in row.gaps {
      invariant are_in_reading_order(spans) and every span in spans {
        span.y < y or (span.y == y and i > 0 and span.end <= row.gaps[i - 1].end)
      }

      invariant every px: Int, py: Int {
        has_pixel(spans, px, py)
          == (has_pixel(above, px, py) or (py == y and is_in_gap(row.gaps[..i], px)))
      }

      spans.push(Span { y, start: gap.start, end: gap.end })
    }
  }

  spans
}

// Gives an owner the uncovered pixels of a footprint, and returns them in the footprint's order.
pub fn Ground.slip_under(edit self, footprint: [Span], owner: u32) -> List<Span> {
  require footprint.all(span => @window.holds(span))
  claim @window == old @window
  claim every span in result { span.start < span.end }
  claim if are_in_reading_order(footprint) { are_in_reading_order(result) }
  claim every x: Int, y: Int {
    has_pixel(result, x, y) == (has_pixel(footprint, x, y) and (old self).owner(x, y) is none)
  }

  claim every x: Int, y: Int {
    @owner(x, y) == if has_pixel(result, x, y) { some(owner) } else { (old self).owner(x, y) }
  }

  var won = List<Span>()
  for i, span in footprint {
    invariant if are_in_reading_order(footprint) {
      are_in_reading_order(won) and (i == footprint.size or all_before(won, footprint[i]))
    }

    @covered_area += @rows[span.y].slip_under(span, owner, edit won)
  }

  won
}

// Makes every pixel bare again, without the memory for a second map.
pub fn Ground.clear(edit self) {
  claim @window == old @window
  claim every x: Int, y: Int { @owner(x, y) is none }

  for edit row in @rows { row.clear() }
  @covered_area = 0
}

// The gaps are skipped, so that clearing a sparse pile takes no longer than laying it did.
fn Row.clear(edit self) {
  proved require @owners.size > 0
  claim @owners.size == old @owners.size and every owner in @owners { owner is none }

  var start = 0
  for gap in @gaps {
    @owners[start..gap.start].fill(none)
    start = gap.end
  }

  @owners[start..].fill(none)
  @gaps = [Gap { start: 0, end: u32(@owners.size) }]
}

// Returns how many pixels the owner won, and adds their spans to `won`.
fn Row.slip_under(edit self, span: Span, owner: u32, edit won: List<Span>) -> Int {
  proved require 0 <= span.start < span.end <= @owners.size
  claim @owners.size == old @owners.size
  claim every x, before in old @owners {
    @owners[x] == if before is none and span.start <= x < span.end { some(owner) } else { before }
  }

  claim result == owned_count(@owners) - owned_count(old @owners)
  claim every piece in won {
    (piece.y == span.y and piece.start < piece.end <= span.end) or (old won).has(piece)
  }

  claim if are_in_reading_order(old won) and all_before(old won, span) { are_in_reading_order(won) }
  claim every x: Int, y: Int {
    has_pixel(won, x, y)
      == (has_pixel(old won, x, y) or (span.has(x, y) and (old @owners)[x] is none))
  }

  first = @gaps.partition_point(gap => gap.end <= span.start)
  var past = first, area = 0

  // The span has been dealt with up to this column.
  spec var done = span.start
  while past < @gaps.size and @gaps[past].start < span.end {
    invariant done
      == if past == first { span.start } else { min(Int(@gaps[past - 1].end), span.end) }
    invariant every x, before in old @owners {
      @owners[x] == if before is none and span.start <= x < done { some(owner) } else { before }
    }

    invariant if are_in_reading_order(old won) and all_before(old won, span) {
      are_in_reading_order(won) and every piece in won {
        piece.is_before(span)
          or (piece.y == span.y and past > first and piece.end <= @gaps[past - 1].end)
      }
    }

    invariant area == owned_count(@owners) - owned_count(old @owners)
    invariant every x: Int, y: Int {
      has_pixel(won, x, y)
        == (has_pixel(old won, x, y)
          or (y == span.y and span.start <= x < done and (old @owners)[x] is none))
    }

    gap = @gaps[past]
    piece = Span {
      y: span.y,
      start: max(Int(gap.start), span.start),
      end: min(Int(gap.end), span.end),
    }

    prove done <= piece.start < piece.end

    // The piece lies within a gap, so filling it takes nothing from an earlier owner.
    prove every x in piece.start..piece.end { @owners[x] is none }
    @owners[piece.start..piece.end].fill(owner)
    won.push(piece)

    spec done = piece.end
    area += piece.size()
    past += 1
  }

  prove every x in done..span.end { not is_in_gap(@gaps, x) }
  if first < past { cut_out(edit @gaps, first, past, span) }
  area
}

// Replaces the gaps that a span meets with whatever sticks out at either end of it. The later gaps
// move only if the number of gaps changes.
fn cut_out(edit gaps: List<Gap>, first: Int, past: Int, span: Span) {
  proved require 0 <= first < past <= gaps.size and span.start < span.end
  proved require are_in_order(gaps)
  proved require every i, gap in gaps {
    (gap.end <= span.start) == (i < first) and (gap.start >= span.end) == (i >= past)
  }

  claim are_in_order(gaps)
  claim every gap in gaps { gap.end <= (old gaps)[old gaps.size - 1].end }
  claim every x: Int {
    is_in_gap(gaps, x) == (is_in_gap(old gaps, x) and not (span.start <= x < span.end))
  }

  (start, end) = (u32(span.start), u32(span.end))
  keeps_left = gaps[first].start < start
  keeps_right = end < gaps[past - 1].end
  if keeps_left and keeps_right and first + 1 == past {
    gaps.insert(past, Gap { start: end, end: gaps[first].end })
    gaps[first].end = start
    return
  }

  if keeps_left { gaps[first].end = start }
  if keeps_right { gaps[past - 1].start = end }
  gaps.remove_range(first + Int(keeps_left), past - Int(keeps_right))
}

spec fn are_in_order(gaps: [Gap]) -> Bool {
  (every gap in gaps { gap.start < gap.end }) and every j in 0..gaps.size {
    every i in 0..j { gaps[i].end < gaps[j].start }
  }
}

spec fn all_before(spans: [Span], later: Span) -> Bool {
  every span in spans { span.is_before(later) }
}

spec fn is_in_gap(gaps: [Gap], x: Int) -> Bool {
  any gap in gaps { gap.start <= x < gap.end }
}

spec fn owned_count(owners: [u32?]) -> Int { owners.count(owner => owner is not none) }

// When the covered area is the whole window's, no pixel is bare.
pub proof fn full_is_owned(ground: Ground) {
  claim if ground.covered_area >= ground.window.width * ground.window.height {
    every x: Int, y: Int {
      not ground.window.has(x, y) or ground.owner(x, y) is not none
    }
  }

  full_rows(ground.rows, ground.window.width)
}

proof fn full_rows(rows: [Row], width: Int) {
  require every row in rows { row.owners.size == width }
  claim rows.sum(row => owned_count(row.owners)) <= width * rows.size
  claim if rows.sum(row => owned_count(row.owners)) == width * rows.size {
    every row in rows {
      every owner in row.owners { owner is not none }
    }
  }

  if rows.size > 0 { full_rows(rows[..rows.size - 1], width) }
}
