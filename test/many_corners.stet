// Makes outlines with very many corners, none of which should take long to accept or refuse.

import math { tau }

import fallen { Outline }

const corners = 200_000

// Each takes a small part of a second. Comparing every corner with every side takes a minute.
const time_limit = 5s

fn check(title: Str, rings: [List<(F64, F64)>], has_area: Bool) {
  start = Clock.monotonic()
  var is_accepted = true
  _ = Outline.of_rings(rings) catch :no_area { is_accepted = false }
  elapsed = Clock.monotonic() - start
  if is_accepted != has_area { panic("{title} got the wrong answer") }
  if elapsed > time_limit { panic("{title} took {elapsed}") }
}

fn main() {
  circle = List.filled_by(corners, i => {
    angle = tau * (F64(i) + 0.3) / F64(corners)
    (angle.cos(), angle.sin())
  })

  line = List.filled_by(corners, i => (0.3 * F64(i), 0.7 * F64(i)))
  trail = List.filled_by(corners, i => (F64(i).sin(), F64(i) / F64(corners) + 1e-4 * F64(i).cos()))
  dashes = line.chunks(2).map(ends => copy ends)
  without_area: List<(Str, List<List<(F64, F64)>>)> = [
    ("a straight line", [line]),
    ("a trail that's traced out and back", [trail + trail.reversed()]),
    ("many rings of two corners", dashes),
    ("a ring that's given twice", [circle, circle]),
  ]

  check("a circle", [circle], has_area: true)
  for (title, rings) in without_area {
    check(title, rings, has_area: false)
    for y in [-1e6, 1e6] {
      triangle: List<(F64, F64)> = [(0.0, y), (1e3, y), (0.0, y + 1e3)]
      check("{title}, with a triangle at {y}", copy rings + [triangle], has_area: true)
    }
  }
}
