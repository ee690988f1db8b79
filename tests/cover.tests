// Checks when `cover` stops, what it leaves in the pile, and which requests it refuses.

import random

import fallen { Angles, Kind, Outline, Pile, Placement, Sizes, Window }
import ./helpers/shapes { litter }

fn covered(seed: Int, coverage: F64) -> Pile<Text> {
  var pile = Pile<Text>(Window(10, 10)), rng = random.new(seed)
  pile.cover(litter(), edit rng, coverage)
  pile
}

fn drop_count(pile: Pile<Text>) -> Int { pile.layers.size + pile.hidden_count + pile.missed_count }

test "by default the whole window is covered" (seed: u32) {
  var pile = Pile<Text>(Window(7, 5)), rng = random.new(seed)
  pile.cover(litter(), edit rng)
  expect pile.owners().all(owner => owner is not none) and pile.uncovered().is_empty()
  expect pile.layers.sum(layer => layer.visible_area()) == 35
}

// A goal such as 0.07 would ask for 8 pixels of the 100 if it were multiplied out and rounded up.
test "dropping stops with the first shape that covers enough" {
  percent = each(1..=100)
  pile = covered(percent, F64(percent) / 100.0)
  last = pile.layers[pile.layers.size - 1]
  expect pile.covered_area() - last.visible_area() < percent <= pile.covered_area()

  var rng = random.new(percent), one_short = Pile<Text>(pile.window())
  limit = drop_count(pile) - 1
  expect one_short.cover(litter(), edit rng, max_drops: limit) fails :out_of_drops
  expect drop_count(one_short) == limit and one_short.covered_area() < percent
}

test "nothing falls on a pile that's covered enough" {
  expect drop_count(covered(1, 0.0)) == 0

  var pile = Pile<Text>(Window(10, 10)), rng = random.new(1)
  pile.place(
    Outline.polygon([(0.0, 0.0), (7.0, 0.0), (7.0, 1.0), (0.0, 1.0)]),
    Placement { x: 0.0, y: 0.0 },
    "bar",
  )
  pile.cover(litter(), edit rng, 0.07, max_drops: 0)
  expect drop_count(pile) == 1
}

test "covering more changes nothing that was there, and ends as one call would" (seed: u32) {
  var pile = Pile<Text>(Window(10, 10)), rng = random.new(seed)
  pile.cover(litter(), edit rng, 0.5)
  before = pile
  pile.cover(litter(), edit rng, 0.9)
  expect pile.layers[..before.layers.size] == before.layers
  for i, owner in before.owners() { expect owner is none or pile.owners()[i] == owner }
  expect pile == covered(seed, 0.9)
}

test "covering on after running out of drops ends as one call would" {
  kinds = [Kind { ..litter()[0], sizes: Sizes { smallest: 2.0, largest: 6.0 } }]
  var pile = Pile<Text>(Window(40, 30)), rng = random.new(5)
  for layers in [9, 18] {
    expect pile.cover(kinds, edit rng, max_drops: 10) fails :out_of_drops
    expect pile.layers.size == layers
  }

  pile.cover(kinds, edit rng)
  expect (pile.layers.size, pile.hidden_count, pile.missed_count) == (79, 178, 17)

  var at_once = Pile<Text>(Window(40, 30)), fresh_rng = random.new(5)
  at_once.cover(kinds, edit fresh_rng)
  expect pile == at_once
}

// Callers keep seeds in place of piles, so these numbers mustn't change.
test "a seed gives the same pile in every version" {
  shard = Outline.polygon([(1.0, 0.0), (-0.6, 0.7), (-0.4, -0.8)])
  kinds = [shard, Outline.disc()].map(outline => {
    Kind { outline, payload: 0, sizes: Sizes { smallest: 0.5, largest: 90.0, falloff: 3.0 } }
  })

  var pile = Pile<Int>(Window(64, 48)), rng = random.new(7), checksum = 0
  pile.cover(kinds, edit rng)
  for owner in pile.owners() { checksum = (31 * checksum + Int(try owner)) % 1_000_000_007 }
  fragments = pile.layers.sum(layer => layer.fragments.size)
  expect (pile.layers.size, pile.hidden_count, pile.missed_count) == (875, 2350, 1063)
  expect (fragments, pile.covers().size, checksum) == (1071, 2376, 720_123_440)
}

test "a layer has its kind's outline, payload and sizes, and can be placed again" (seed: u32) {
  pile = covered(seed, 0.9)
  var again = Pile<Text>(pile.window())
  for layer in pile.layers {
    kind = try litter().first_where(kind => kind.payload == layer.payload)
    expect layer.outline == kind.outline
    expect kind.sizes.smallest <= layer.placement.size <= kind.sizes.largest
    again.place(layer.outline, layer.placement, layer.payload)
  }

  expect again.layers == pile.layers and again.owners() == pile.owners()
}

test "max_drops stops shapes that are too small to finish" {
  dust = Kind { ..litter()[0], sizes: Sizes { smallest: 1e-9, largest: 1e-9 } }
  var pile = Pile<Text>(Window(4, 4)), rng = random.new(1)
  expect pile.cover([dust], edit rng, max_drops: 500) fails :out_of_drops
  expect pile.missed_count == 500
}

test "a request that's refused changes neither the pile nor the random numbers" {
  var pile = covered(1, 0.5), rng = random.new(2)
  expect pile.cover(litter(), edit rng, each(-0.1, 1.1, F64.nan())) fails :bad_coverage
  expect pile.cover(litter() + [Kind { ..litter()[0], weight: -1.0 }], edit rng) fails :bad_weight(
    2
  )
  expect pile.cover([], edit rng) fails :no_kinds

  var unused = random.new(2)
  expect pile == covered(1, 0.5) and rng.next() == unused.next()
}

test "the first fault in a request is the one that's named, even if the window is full" {
  good = litter()[0]
  backward = Sizes { smallest: 2.0, largest: 1.0 }
  var kinds = [
    good,
    Kind { ..good, angles: Angles { least: 1.0, most: 0.0 }, weight: -1.0 },
    Kind { ..good, sizes: backward },
  ]

  var pile = Pile<Text>(Window(4, 4)), rng = random.new(1)
  pile.cover([good], edit rng)
  before = copy pile
  expect pile.cover(kinds, edit rng, 1.5) fails :bad_coverage
  expect pile.cover(kinds, edit rng, 1.0) fails :bad_angles(1)

  kinds[1].sizes = backward
  expect pile.cover(kinds, edit rng, 1.0) fails :bad_sizes(1)
  expect pile == before
}
