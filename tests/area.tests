// Checks which outlines are refused, on outlines whose area is known from how they're built.

import random { Rng }

import fallen { Outline }

// Returns a ring with the same sides, each cut into `pieces`.
fn subdivided(ring: [(F64, F64)], pieces: Int) -> List<(F64, F64)> {
  List.filled_by(ring.size * pieces, i => {
    (from, to) = (ring[i / pieces], ring[(i / pieces + 1) % ring.size])
    share = F64(i % pieces) / F64(pieces)
    (from.0 + share * (to.0 - from.0), from.1 + share * (to.1 - from.1))
  })
}

// Its corners are whole numbers. If there are many, they share a few rows, to keep tests quick.
fn scribble(edit rng: Rng, corners: Int) -> List<(F64, F64)> {
  columns = 10.pow(rng.between(0, 6))
  rows = if corners > 100 { rng.between(1, 3) } else { 10.pow(rng.between(0, 6)) }
  List.filled_by(corners, _ => {
    (F64(rng.between(-columns, columns)), F64(rng.between(-rows, rows) * (columns / rows + 1)))
  })
}

test "a ring that's traced twice has no area, wherever the corners are on its sides" (seed: u32) {
  var rng = random.new(seed)
  for corners in [3, 10, 100, 3000] {
    ring = scribble(edit rng, corners)
    again = subdivided(ring, rng.between(1, 4))
    expect Outline.of_rings([ring, again]) fails :no_area
  }
}
