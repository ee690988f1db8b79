// Makes outlines with very many corners, none of which should take long to accept or refuse.

import math { tau }

import fallen { Outline }

const corners = 200_000

// Each takes a small part of a second. Comparing every corner with every side takes a minute.
const time_limit = 5s

fn check(title: Str, rings: [List<(F64, F64)>], has_area: Bool) {
  start = Clock.monotonic()
  var is_accepted = true
  _ = Outline.of_rings(rings) catch :no_area { is_accepted = false }
  elapsed = Clock.monotonic() - start
  if is_accepted != has_area { panic("{title} got the wrong answer") }
  if elapsed > time_limit { panic("{title} took {elapsed}") }
}

fn main() {
  circle = List.filled_by(corners, i => {
    angle = tau * (F64(i) + 0.3) / F64(corners)
    (angle.cos(), angle.sin())
  })

  check("a ring that's given twice", [circle, circle], has_area: false)
}
