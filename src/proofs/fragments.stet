// The terms and lemmas that show why linking neighbors finds the connected pieces.
//
// The proof gives each span a label. Links join the right spans if the labelings that are the same
// along every link are exactly those that are the same wherever two spans meet.

part of fragments

spec fn point_back(links: [Int]) -> Bool {
  every k, link in links { 0 <= link <= k }
}

// Says that each span has the same label as the one that it's linked to.
spec fn follows(labels: [Int], links: [Int]) -> Bool {
  every k, link in links { labels.get(link) == labels.get(k) }
}

// Says that span j has the same label as any of the first `count` spans that it touches.
spec fn matches_earlier(labels: [Int], spans: [Span], j: Int, count: Int) -> Bool {
  0 <= count <= j < spans.size and every k in 0..count {
    not touches(spans[k], spans[j]) or labels.get(k) == labels.get(j)
  }
}

// Says that any two of the first `count` spans have the same label if they touch.
spec fn matches_neighbors(labels: [Int], spans: [Span], count: Int) -> Bool {
  every j in 0..count { matches_earlier(labels, spans, j, j) }
}

spec fn joins_neighbors(links: [Int], spans: [Span]) -> Bool {
  every labels: List<Int> {
    labels.size != spans.size
      or follows(labels, links) == matches_neighbors(labels, spans, spans.size)
  }
}

// Says that each of the first `count` spans has the label of any that it faces over the right edge.
spec fn matches_over_sides(labels: [Int], spans: [Span], width: Int, count: Int) -> Bool {
  0 <= count <= spans.size and every j in 0..count {
    every k in 0..j {
      not faces_across(spans[k], spans[j], width) or labels.get(k) == labels.get(j)
    }
  }
}

// Says that span j has the label of any of the first `count` that it faces over the bottom edge.
spec fn matches_top(labels: [Int], spans: [Span], height: Int, j: Int, count: Int) -> Bool {
  0 <= count <= j < spans.size and every k in 0..count {
    not faces_down(spans[k], spans[j], height) or labels.get(k) == labels.get(j)
  }
}

spec fn matches_over_bottom(labels: [Int], spans: [Span], height: Int, count: Int) -> Bool {
  every j in 0..count { matches_top(labels, spans, height, j, j) }
}

// Says that any two spans have the same label if they meet.
spec fn matches_all(labels: [Int], spans: [Span], tiling: Tiling) -> Bool {
  every j in 0..spans.size {
    every k in 0..j {
      not meets(spans[k], spans[j], tiling) or labels.get(k) == labels.get(j)
    }
  }
}

spec fn joins_all(links: [Int], spans: [Span], tiling: Tiling) -> Bool {
  every labels: List<Int> {
    labels.size != spans.size or follows(labels, links) == matches_all(labels, spans, tiling)
  }
}

// Says that a span is too high or too far left to touch `later`, or any span after that.
spec fn is_left_behind(span: Span, later: Span) -> Bool {
  span.y < later.y - 1 or (span.y == later.y - 1 and span.end <= later.start)
}

// Says that the fragments hold just the first spans, each in the one that `fragment_of` gives.
spec fn is_sorted_into(spans: [Span], fragment_of: [Int], fragments: [Fragment]) -> Bool {
  fragment_of.size <= spans.size
    and (every k, f in fragment_of { 0 <= f < fragments.size and fragments[f].spans.has(spans[k]) })
    and every f, fragment in fragments {
      not fragment.spans.is_empty() and every span in fragment.spans {
        any k, g in fragment_of { g == f and spans[k] == span }
      }
    }
}

proof fn piece_is_whole(
  spans: [Span],
  tiling: Tiling,
  links: [Int],
  fragment_of: [Int],
  fragments: [Fragment],
  side: Set<Span>,
) {
  require spans.size <= 1 << 48,
    fragment_of.size == spans.size,
    links.size == spans.size,
    point_back(links)
  require is_sorted_into(spans, fragment_of, fragments), joins_all(links, spans, tiling)
  require follows(fragment_of, links), matches_all(fragment_of, spans, tiling)
  require every b in 0..spans.size {
    every a in 0..b { links[b] != b or fragment_of[a] != fragment_of[b] }
  }

  claim parts_neighbors(fragments, tiling, side) or not divides_some(fragments, side)

  if parts_neighbors(fragments, tiling, side) { return }
  labels = spans.map(span => Int(side.has(span)))
  prove every j in 0..spans.size {
    every k in 0..j {
      not meets(spans[k], spans[j], tiling) or labels[k] == labels[j]
    }
  }

  prove every a in 0..spans.size {
    every b in 0..spans.size { fragment_of[a] != fragment_of[b] or labels[a] == labels[b] }
  } by {
    same_label(links, fragment_of, labels, a, b)
  }
}

// Two spans of one fragment lead back to the same first span.
proof fn same_label(links: [Int], fragment_of: [Int], labels: [Int], a: Int, b: Int) {
  require fragment_of.size == links.size, labels.size == links.size, point_back(links)
  require follows(fragment_of, links), follows(labels, links)
  require every j in 0..links.size {
    every i in 0..j { links[j] != j or fragment_of[i] != fragment_of[j] }
  }

  require 0 <= a < links.size, 0 <= b < links.size
  claim fragment_of[a] != fragment_of[b] or labels[a] == labels[b]
  decreases a + b

  if links[a] != a {
    same_label(links, fragment_of, labels, links[a], b)
  } else if links[b] != b {
    same_label(links, fragment_of, labels, a, links[b])
  }
}
