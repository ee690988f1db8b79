// Sorts the visible spans of a shape into connected pieces.

import ./pixels { Span, has_pixel }

// A piece of a shape whose pixels are joined side to side. Its spans are in reading order.
pub data Fragment { spans: List<Span> }

pub fn Fragment.area(self) -> Int { @spans.sum(span => span.size()) }

pub spec fn shows(fragments: [Fragment], x: Int, y: Int) -> Bool {
  any fragment in fragments { has_pixel(fragment.spans, x, y) }
}

// The spans have to be in reading order, with a pixel or more between any two in a row. The
// fragments come in the order of their first pixels.
pub fn split(spans: [Span]) -> List<Fragment> {
  claim every x: Int, y: Int { shows(result, x, y) == has_pixel(spans, x, y) }

  links = link_neighbors(spans)
  var fragments = List<Fragment>(), fragment_of = List<Int>()
  for i, span in spans {
    if links[i] == i {
      fragment_of.push(fragments.size)
      fragments.push(Fragment { spans: [] })
    } else {
      fragment_of.push(fragment_of[links[i]])
    }

    fragments[fragment_of[i]].spans.push(span)
  }

  fragments
}

// Links each span to an earlier one in its fragment, or to itself if it's the first.
fn link_neighbors(spans: [Span]) -> List<Int> {
  var links = List.filled_by(spans.size, i => i), first_above = 0
  for i, span in spans {
    while (spans[first_above].y, spans[first_above].end) <= (span.y - 1, span.start) {
      first_above += 1
    }

    var above = first_above
    while spans[above].y < span.y and spans[above].start < span.end {
      a = find_root(edit links, above)
      b = find_root(edit links, i)
      links[max(a, b)] = min(a, b)
      above += 1
    }
  }

  links
}

// Follows links to the first span of a fragment, and halves the path for next time.
fn find_root(edit links: [Int], from: Int) -> Int {
  var at = from
  while links[at] != at {
    links[at] = links[links[at]]
    at = links[at]
  }

  at
}
