// The terms and lemmas that show why sorting a polygon's crossings finds its pixels.

part of raster

spec fn Rows.has(self, y: Int) -> Bool { @start <= y < @end }

spec fn crosses(edge: Edge, y: Int, region: Region) -> Bool {
  region.top <= y < region.bottom and has_center_between(y, edge.top.y, edge.bottom.y)
}

// The column at which an edge crosses a row, if it does.
spec fn crossing(edge: Edge, y: Int, region: Region) -> [Int] {
  if crosses(edge, y, region) {
    [first_pixel_from(edge.x_at(F64(y) + 0.5), region.left, region.right)]
  } else {
    []
  }
}

// The columns at which some edges cross a row, in the edges' order.
spec fn crossings(edges: [Edge], y: Int, region: Region) -> [Int] {
  claim every column in result { region.left <= column <= region.right }

  last = edges.last() else return []
  crossings(edges[..edges.size - 1], y, region) + crossing(last, y, region)
}

spec fn count_up_to(columns: [Int], x: Int) -> Int { columns.count(column => column <= x) }

// Says that the columns from `start` up to `end` are those of `run`.
spec fn is_run(columns: [Int], start: Int, end: Int, run: [Int]) -> Bool {
  0 <= start
    and end == start + run.size
    and end <= columns.size
    and every k in start..end { columns[k] == run[k - start] }
}

// Says that runs of these counts, at these starts, lie end to end from 0 up to `total`.
spec fn are_starts(starts: [Int], counts: [Int], total: Int) -> Bool {
  starts.size == counts.size
    and (if starts.is_empty() {
      total == 0
    } else {
      starts[0] == 0 and total == starts[starts.size - 1] + counts[starts.size - 1]
    })
    and (every r in 1..starts.size { starts[r] == starts[r - 1] + counts[r - 1] })
    and (every r, start in starts { 0 <= start and start + counts[r] <= total })
    and every b in 0..starts.size {
      every a in 0..b { starts[a] + counts[a] <= starts[b] }
    }
}

proof fn crossings_grow(edges: [Edge], count: Int, y: Int, region: Region) {
  require 0 <= count <= edges.size
  claim crossings(edges[..count], y, region).size <= crossings(edges, y, region).size

  if count < edges.size { crossings_grow(edges[..edges.size - 1], count, y, region) }
}

proof fn count_crossings(crossed: [Rows], edges: [Edge], y: Int, region: Region) {
  require crossed.size == edges.size,
    every i, rows in crossed { rows.has(y) == crosses(edges[i], y, region) }
  claim crossed.count(rows => rows.has(y)) == crossings(edges, y, region).size

  if edges.size > 0 {
    count_crossings(crossed[..edges.size - 1], edges[..edges.size - 1], y, region)
  }
}

proof fn count_left(edges: [Edge], x: Int, y: Int, region: Region) {
  require region.has(x, y)
  claim count_up_to(crossings(edges, y, region), x)
    == edges.count(edge => passes_left_of(edge, x, y))

  if edges.size > 0 { count_left(edges[..edges.size - 1], x, y, region) }
}

// Rounding up never carries a number past a whole one.
proof fn ceil_passes(t: F64, whole: Int) {
  require -(1 << 32) < whole < 1 << 33
  claim (F64(whole) < t.ceil()) == (F64(whole) < t)

  // The prover knows that rounding up twice changes nothing, so `whole` is made by rounding up.
  if -1e10 < t <= F64(whole) {
    below = F64(whole) - 0.5
    prove -1e10 < below < 1e10
    prove F64(below.ceil().to_int_clamped()) == below.ceil()
    prove below.ceil().to_int_clamped() == whole
    prove below.ceil() == F64(whole)
    prove below.ceil().ceil() == below.ceil()
    ceil_keeps_order(t, below.ceil())
  }
}

proof fn ceil_keeps_order(low: F64, high: F64) {
  require -1e10 < low <= high < 1e10
  claim low.ceil() <= high.ceil()
}
