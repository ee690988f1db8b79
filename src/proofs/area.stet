// The lemmas that show why adding up the sizes of a layer's spans counts its pixels.

part of fragments

// Says that some fragments lie within the window, and have no pixel twice.
pub spec fn are_tidy(fragments: [Fragment], tiling: Tiling) -> Bool {
  are_apart(fragments, tiling)
    and (every fragment in fragments { are_in_reading_order(fragment.spans) })
    and every x: Int, y: Int { not shows(fragments, x, y) or tiling.window.has(x, y) }
}

pub proof fn area_grows(before: [Fragment], after: [Fragment], tiling: Tiling) {
  require are_tidy(before, tiling), are_tidy(after, tiling)
  require every x: Int, y: Int { not shows(before, x, y) or shows(after, x, y) }
  claim total_area(before) <= total_area(after)

  // Each area is a count of the window's pixels.
  area_counts_pixels(before, tiling)
  area_counts_pixels(after, tiling)

  // The second count has every pixel of the first.
  count_grows(tiling.window, (x, y) => shows(before, x, y), (x, y) => shows(after, x, y))
}

pub proof fn area_counts_pixels(fragments: [Fragment], tiling: Tiling) {
  require are_tidy(fragments, tiling)
  claim total_area(fragments) == tiling.window.count((x, y) => shows(fragments, x, y))

  last = fragments.last() else return
  earlier = fragments[..fragments.size - 1]
  area_counts_pixels(earlier, tiling)
  prove every span in last.spans { tiling.window.holds(span) } by {
    prove shows(fragments, span.start, span.y) and shows(fragments, span.end - 1, span.y)
  }

  spans_count_pixels(last.spans, tiling.window)
  counts_add(
    tiling.window,
    (x, y) => shows(earlier, x, y),
    (x, y) => has_pixel(last.spans, x, y),
    (x, y) => shows(fragments, x, y),
  )
}

proof fn spans_count_pixels(spans: [Span], window: Window) {
  require are_in_reading_order(spans), every span in spans { window.holds(span) }
  claim span_area(spans) == window.count((x, y) => has_pixel(spans, x, y))

  last = spans.last() else return
  earlier = spans[..spans.size - 1]
  spans_count_pixels(earlier, window)
  span_counts_pixels(last, window)
  counts_add(
    window,
    (x, y) => has_pixel(earlier, x, y),
    (x, y) => last.has(x, y),
    (x, y) => has_pixel(spans, x, y),
  )
}

proof fn span_counts_pixels(span: Span, window: Window) {
  require window.holds(span)
  claim window.count((x, y) => span.has(x, y)) == span.end - span.start

  prove every y in 0..window.height {
    every width in 0..=window.width {
      range_list(0, width).count(x => span.has(x, y))
        == if y == span.y { max(0, min(width, span.end) - span.start) } else { 0 }
    }
  }

  prove every height in 0..=window.height {
    range_list(0, height).sum(y => range_list(0, window.width).count(x => span.has(x, y)))
      == if span.y < height { span.end - span.start } else { 0 }
  }
}

proof fn counts_add(
  window: Window,
  one: fn(Int, Int) -> Bool,
  other: fn(Int, Int) -> Bool,
  either: fn(Int, Int) -> Bool,
) {
  require every x: Int, y: Int { Int(either(x, y)) == Int(one(x, y)) + Int(other(x, y)) }
  claim window.count(either) == window.count(one) + window.count(other)

  prove every y in 0..window.height {
    every width in 0..=window.width {
      range_list(0, width).count(x => either(x, y))
        == range_list(0, width).count(x => one(x, y)) + range_list(0, width).count(x => other(x, y))
    }
  }
}

pub proof fn count_grows(window: Window, fewer: fn(Int, Int) -> Bool, more: fn(Int, Int) -> Bool) {
  require every x: Int, y: Int { not fewer(x, y) or more(x, y) }
  claim window.count(fewer) <= window.count(more)
}
