// Sorts the visible spans of a shape into connected pieces.

part proofs/area, proofs/fragments

import ./pixels { Span, Window, are_in_reading_order, has_pixel }
import ./tiling { Tiling }

// A piece of a shape whose pixels are joined side to side. Its spans are in reading order.
pub data Fragment { spans: List<Span> }

pub fn Fragment.area(self) -> Int {
  claim result == span_area(@spans)

  @spans.sum(span => span.size())
}

spec fn span_area(spans: [Span]) -> Int { spans.sum(span => span.end - span.start) }

pub spec fn total_area(fragments: [Fragment]) -> Int {
  fragments.sum(fragment => span_area(fragment.spans))
}

pub spec fn shows(fragments: [Fragment], x: Int, y: Int) -> Bool {
  any fragment in fragments { has_pixel(fragment.spans, x, y) }
}

// Says that two spans share a pixel, or that a pixel of one is side to side with one of the other.
spec fn touches(a: Span, b: Span) -> Bool {
  if a.y == b.y { return a.start <= b.end and b.start <= a.end }
  (a.y + 1 == b.y or b.y + 1 == a.y) and a.start < b.end and b.start < a.end
}

// Says that two spans touch, either within the window or over an edge that wraps.
spec fn meets(a: Span, b: Span, tiling: Tiling) -> Bool {
  (width, height) = (tiling.window.width, tiling.window.height)
  touches(a, b)
    or (tiling.wrap.is_across and (faces_across(a, b, width) or faces_across(b, a, width)))
    or (tiling.wrap.is_down and (faces_down(a, b, height) or faces_down(b, a, height)))
}

spec fn faces_across(left: Span, right: Span, width: Int) -> Bool {
  left.y == right.y and left.start == 0 and right.end == width
}

spec fn faces_down(top: Span, bottom: Span, height: Int) -> Bool {
  top.y == 0 and bottom.y == height - 1 and top.start < bottom.end and bottom.start < top.end
}

// Says that no fragment meets another.
pub spec fn are_apart(fragments: [Fragment], tiling: Tiling) -> Bool {
  every i, one in fragments {
    every j, other in fragments {
      i == j or every a in one.spans {
        every b in other.spans { not meets(a, b, tiling) }
      }
    }
  }
}

// Says that no fragment is empty, and that none can be divided without parting spans that meet.
pub spec fn are_connected(fragments: [Fragment], tiling: Tiling) -> Bool {
  (every fragment in fragments { not fragment.spans.is_empty() }) and every side: Set<Span> {
    parts_neighbors(fragments, tiling, side) or not divides_some(fragments, side)
  }
}

spec fn parts_neighbors(fragments: [Fragment], tiling: Tiling, side: Set<Span>) -> Bool {
  any fragment in fragments {
    any a in fragment.spans {
      any b in fragment.spans { meets(a, b, tiling) and side.has(a) != side.has(b) }
    }
  }
}

spec fn divides_some(fragments: [Fragment], side: Set<Span>) -> Bool {
  any fragment in fragments {
    any a in fragment.spans {
      any b in fragment.spans { side.has(a) != side.has(b) }
    }
  }
}

// The fragments come in the order of their first pixels.
pub fn split(spans: [Span], tiling: Tiling) -> List<Fragment> {
  proved require are_in_reading_order(spans) and every span in spans { tiling.window.holds(span) }
  claim are_connected(result, tiling) and are_apart(result, tiling)
  claim every fragment in result { are_in_reading_order(fragment.spans) }
  claim every x: Int, y: Int { shows(result, x, y) == has_pixel(spans, x, y) }

  links = link(spans, tiling)
  var fragments = List<Fragment>(), fragment_of = List<Int>()
  for i, span in spans {
    invariant fragment_of.size == i
    invariant is_sorted_into(spans, fragment_of, fragments)
    invariant every k in 0..i { fragment_of[links[k]] == fragment_of[k] }

    if links[i] == i {
      fragment_of.push(fragments.size)
      fragments.push(Fragment { spans: [] })
    } else {
      fragment_of.push(fragment_of[links[i]])
    }

    fragments[fragment_of[i]].spans.push(span)
  }

  prove follows(fragment_of, links)
  prove every side: Set<Span> {
    parts_neighbors(fragments, tiling, side) or not divides_some(fragments, side)
  } by {
    piece_is_whole(spans, tiling, links, fragment_of, fragments, side)
  }

  fragments
}

// Links each span to an earlier one in its fragment, or to itself if it's the first.
fn link(spans: [Span], tiling: Tiling) -> List<Int> {
  proved require are_in_reading_order(spans) and every span in spans { tiling.window.holds(span) }
  claim result.size == spans.size and point_back(result)
  claim joins_all(result, spans, tiling)

  var links = link_neighbors(spans)
  if tiling.wrap.is_across { link_across(edit links, spans, tiling.window.width) }
  if tiling.wrap.is_down { link_down(edit links, spans, tiling.window.height) }
  links
}

// Links the spans that touch within the window.
fn link_neighbors(spans: [Span]) -> List<Int> {
  proved require are_in_reading_order(spans)
  claim result.size == spans.size and point_back(result)
  claim joins_neighbors(result, spans)

  var links = List.filled_by(spans.size, i => i), first_above = 0
  for i, span in spans {
    invariant 0 <= first_above <= i
    invariant i == spans.size or every k in 0..first_above { is_left_behind(spans[k], spans[i]) }
    invariant every labels: List<Int> {
      labels.size != spans.size or follows(labels, links) == matches_neighbors(labels, spans, i)
    }

    while (spans[first_above].y, spans[first_above].end) <= (span.y - 1, span.start) {
      first_above += 1
    }

    var above = first_above
    while spans[above].y < span.y and spans[above].start < span.end {
      invariant links.size == spans.size and point_back(links) and first_above <= above <= i
      invariant every labels: List<Int> {
        labels.size != spans.size
          or follows(labels, links)
            == (matches_neighbors(labels, spans, i) and matches_earlier(labels, spans, i, above))
      }

      join(edit links, above, i)
      above += 1
    }
  }

  links
}

// Joins the first and last spans of each row, if they reach the left and right edges.
fn link_across(edit links: [Int], spans: [Span], width: Int) {
  proved require are_in_reading_order(spans) and every span in spans { span.start >= 0 }
  proved require links.size == spans.size and point_back(links)
  claim point_back(links)
  claim every labels: List<Int> {
    labels.size != spans.size
      or follows(labels, links)
        == (follows(labels, old links) and matches_over_sides(labels, spans, width, spans.size))
  }

  var first = 0
  for i, span in spans {
    invariant i == 0 or spans[first].y == spans[i - 1].y
    invariant every k in 0..first { spans[k].y < spans[first].y }
    invariant every labels: List<Int> {
      labels.size != spans.size
        or follows(labels, links)
          == (follows(labels, old links) and matches_over_sides(labels, spans, width, i))
    }

    if span.y != spans[first].y { first = i }
    if spans[first].start == 0 and span.end == width { join(edit links, first, i) }
  }
}

// Joins each span of the bottom row to those of the top row that share a column with it.
fn link_down(edit links: [Int], spans: [Span], height: Int) {
  proved require are_in_reading_order(spans) and every span in spans { 0 <= span.y < height }
  proved require links.size == spans.size and point_back(links)
  claim point_back(links)
  claim every labels: List<Int> {
    labels.size != spans.size
      or follows(labels, links)
        == (follows(labels, old links) and matches_over_bottom(labels, spans, height, spans.size))
  }

  var first_top = 0
  for i, span in spans {
    invariant point_back(links) and 0 <= first_top <= i
    invariant i == spans.size
      or every k in 0..first_top { spans[k].end <= spans[i].start and spans[i].y == height - 1 }

    invariant every labels: List<Int> {
      labels.size != spans.size
        or follows(labels, links)
          == (follows(labels, old links) and matches_over_bottom(labels, spans, height, i))
    }

    if span.y != height - 1 { continue }
    while spans[first_top].y == 0 and spans[first_top].end <= span.start { first_top += 1 }

    var top = first_top
    while top < i and spans[top].y == 0 and spans[top].start < span.end {
      invariant point_back(links) and first_top <= top <= i
      invariant every labels: List<Int> {
        labels.size != spans.size
          or follows(labels, links)
            == (follows(labels, old links)
              and matches_over_bottom(labels, spans, height, i)
              and matches_top(labels, spans, height, i, top))
      }

      join(edit links, top, i)
      top += 1
    }
  }
}

// Puts two spans in the same fragment, along with all that's linked to either.
fn join(edit links: [Int], one: Int, other: Int) {
  proved require point_back(links)
  claim point_back(links)
  claim every labels: List<Int> {
    labels.size != links.size
      or follows(labels, links) == (follows(labels, old links) and labels[one] == labels[other])
  }

  a = find_root(edit links, one)
  b = find_root(edit links, other)
  links[max(a, b)] = min(a, b)
}

// Follows links to the first span of a fragment, and halves the path for next time.
fn find_root(edit links: [Int], from: Int) -> Int {
  proved require point_back(links)
  claim point_back(links) and 0 <= result <= from < links.size and links[result] == result
  claim every k, link in old links { link != k or links[k] == k }
  claim every labels: List<Int> {
    labels.size != links.size
      or (follows(labels, links) == follows(labels, old links)
        and (not follows(labels, links) or labels[result] == labels[from]))
  }

  var at = from
  while links[at] != at {
    invariant point_back(links) and at <= from and (at == from or from < links.size)

    links[at] = links[links[at]]
    at = links[at]
  }

  at
}
