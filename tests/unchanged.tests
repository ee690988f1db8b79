// Pins what callers could rely on before windows could wrap.

import random

import fallen { Kind, Outline, Pile, Problem, Sizes, Window }

// These numbers were recorded before wrapping was added.
test "a seed gives the pile that it always did" {
  shard = Outline.polygon([(1.0, 0.0), (-0.6, 0.7), (-0.4, -0.8)])
  kinds = [shard, Outline.disc()].map(outline => {
    Kind { outline, payload: 0, sizes: Sizes { smallest: 0.5, largest: 90.0, falloff: 3.0 } }
  })

  var pile = Pile<Int>(Window(64, 48)), rng = random.new(7), checksum = 0
  pile.cover(kinds, edit rng)
  for owner in pile.owners() { checksum = (31 * checksum + Int(try owner)) % 1_000_000_007 }
  fragments = pile.layers.sum(layer => layer.fragments.size)
  expect (pile.layers.size, pile.hidden_count, pile.missed_count) == (875, 2350, 1063)
  expect (fragments, pile.covers().size, checksum) == (1071, 2376, 720_123_440)
}

// This stops building if Window gets another field, or Problem another case.
test "a caller may list all of a window's fields, and all the problems" {
  Window { width, height } = Window(3, 2)
  expect (width, height) == (3, 2)

  kind = match Problem.bad_sizes(4) {
    :bad_sizes(i) | :bad_angles(i) | :bad_weight(i) => some(i)
    :bad_window | :bad_point | :no_area | :bad_placement => none
    :no_kinds | :bad_coverage | :out_of_drops => none
  }

  expect kind == 4
}
