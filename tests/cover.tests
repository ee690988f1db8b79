import random

import fallen { Angles, Kind, Outline, Pile, Placement, Sizes, Window }

fn litter() -> List<Kind<Text>> {
  triangle = Outline.polygon([(1.0, 0.0), (-0.5, 0.8), (-0.5, -0.8)])
  [
    Kind { outline: Outline.disc(), payload: "disc", sizes: Sizes { smallest: 0.4, largest: 2.0 } },
    Kind { outline: triangle, payload: "shard", sizes: Sizes { smallest: 2.0, largest: 6.0 } },
  ]
}

fn covered(seed: Int, coverage: F64) -> Pile<Text> {
  var pile = Pile<Text>(Window(10, 10)), rng = random.new(seed)
  pile.cover(litter(), edit rng, coverage)
  pile
}

fn drop_count(pile: Pile<Text>) -> Int { pile.layers.size + pile.hidden_count + pile.missed_count }

test "by default the whole window is covered" (seed: u32) {
  var pile = Pile<Text>(Window(7, 5)), rng = random.new(seed)
  pile.cover(litter(), edit rng)
  expect pile.owners().all(owner => owner is not none) and pile.uncovered().is_empty()
  expect pile.layers.sum(layer => layer.visible_area()) == 35
}

// A goal such as 0.07 would ask for 8 pixels of the 100 if it were multiplied out and rounded up.
test "dropping stops with the first shape that covers enough" {
  percent = each(1..=100)
  pile = covered(percent, F64(percent) / 100.0)
  last = pile.layers[pile.layers.size - 1]
  expect pile.covered_area() - last.visible_area() < percent <= pile.covered_area()

  var rng = random.new(percent), one_short = Pile<Text>(pile.window())
  limit = drop_count(pile) - 1
  expect one_short.cover(litter(), edit rng, max_drops: limit) fails :out_of_drops
  expect drop_count(one_short) == limit and one_short.covered_area() < percent
}

test "nothing falls on a pile that's covered enough" {
  expect drop_count(covered(1, 0.0)) == 0

  var pile = Pile<Text>(Window(10, 10)), rng = random.new(1)
  pile.place(
    Outline.polygon([(0.0, 0.0), (7.0, 0.0), (7.0, 1.0), (0.0, 1.0)]),
    Placement { x: 0.0, y: 0.0 },
    "bar",
  )
  pile.cover(litter(), edit rng, 0.07, max_drops: 0)
  expect drop_count(pile) == 1
}

test "covering more changes nothing that was there, and ends as one call would" (seed: u32) {
  var pile = Pile<Text>(Window(10, 10)), rng = random.new(seed)
  pile.cover(litter(), edit rng, 0.5)
  before = pile
  pile.cover(litter(), edit rng, 0.9)
  expect pile.layers[..before.layers.size] == before.layers
  for i, owner in before.owners() { expect owner is none or pile.owners()[i] == owner }
  expect pile == covered(seed, 0.9)
}

test "covering on after running out of drops ends as one call would" {
  kinds = [Kind { ..litter()[0], sizes: Sizes { smallest: 2.0, largest: 6.0 } }]
  var pile = Pile<Text>(Window(40, 30)), rng = random.new(5)
  for layers in [9, 18] {
    expect pile.cover(kinds, edit rng, max_drops: 10) fails :out_of_drops
    expect pile.layers.size == layers
  }

  pile.cover(kinds, edit rng)
  expect (pile.layers.size, pile.hidden_count, pile.missed_count) == (79, 178, 17)

  var at_once = Pile<Text>(Window(40, 30)), fresh_rng = random.new(5)
  at_once.cover(kinds, edit fresh_rng)
  expect pile == at_once
}

test "a layer has its kind's outline, payload and sizes, and can be placed again" (seed: u32) {
  pile = covered(seed, 0.9)
  var again = Pile<Text>(pile.window())
  for layer in pile.layers {
    kind = try litter().first_where(kind => kind.payload == layer.payload)
    expect layer.outline == kind.outline
    expect kind.sizes.smallest <= layer.placement.size <= kind.sizes.largest
    again.place(layer.outline, layer.placement, layer.payload)
  }

  expect again.layers == pile.layers and again.owners() == pile.owners()
}

// The number of drops is fixed, because stopping at a coverage favors a last shape that lands well
// inside. That would show with shapes that are this large for their window (README.md).
test "the corners of a window are no barer than its middle" {
  kinds = litter()
  var corners = 0, middles = 0
  for seed in 0..2000 {
    var pile = Pile<Text>(Window(10, 10)), rng = random.new(seed)
    pile.cover(kinds, edit rng, max_drops: 14) catch :out_of_drops {}
    corners += [(0, 0), (9, 0), (0, 9), (9, 9)].count(((x, y)) => pile.owner(x, y) is none)
    middles += [(3, 3), (6, 3), (3, 6), (6, 6)].count(((x, y)) => pile.owner(x, y) is none)
  }

  expect middles > 3000 and F64(corners).is_near(F64(middles), 0.07 * F64(middles))
}

// Returns the shares of 3000 piles that are bare at a corner, and in the middle.
fn bare_shares(sizes: Sizes, coverage: F64, max_drops: Size?) -> (F64, F64) {
  discs = Kind { outline: Outline.disc(), payload: 0, sizes }
  var corners = 0, middles = 0
  for seed in 0..3000 {
    var pile = Pile<Int>(Window(120, 80)), rng = random.new(seed)
    pile.cover([discs], edit rng, coverage, max_drops) catch :out_of_drops {}
    corners += Int(pile.owner(0, 0) is none)
    middles += Int(pile.owner(60, 40) is none)
  }

  (F64(corners) / 3000.0, F64(middles) / 3000.0)
}

test "large discs leave a corner barer if they stop at half, but not if four of them fall" {
  sizes = Sizes { smallest: 20.0, largest: 60.0 }
  (coverage, max_drops, corner, middle) = each((0.5, none, 0.45, 0.3), (1.0, some(4), 0.48, 0.48))
  shares = bare_shares(sizes, coverage, max_drops)
  expect shares.0.is_near(corner, 0.04) and shares.1.is_near(middle, 0.04)
}

test "max_drops stops shapes that are too small to finish" {
  dust = Kind { ..litter()[0], sizes: Sizes { smallest: 1e-9, largest: 1e-9 } }
  var pile = Pile<Text>(Window(4, 4)), rng = random.new(1)
  expect pile.cover([dust], edit rng, max_drops: 500) fails :out_of_drops
  expect pile.missed_count == 500
}

test "a request that's refused changes neither the pile nor the random numbers" {
  var pile = covered(1, 0.5), rng = random.new(2)
  expect pile.cover(litter(), edit rng, each(-0.1, 1.1, F64.nan())) fails :bad_coverage
  expect pile.cover(litter() + [Kind { ..litter()[0], weight: -1.0 }], edit rng) fails :bad_weight(
    2
  )
  expect pile.cover([], edit rng) fails :no_kinds

  var unused = random.new(2)
  expect pile == covered(1, 0.5) and rng.next() == unused.next()
}

test "the first fault in a request is the one that's named, even if the window is full" {
  good = litter()[0]
  backward = Sizes { smallest: 2.0, largest: 1.0 }
  var kinds = [
    good,
    Kind { ..good, angles: Angles { least: 1.0, most: 0.0 }, weight: -1.0 },
    Kind { ..good, sizes: backward },
  ]

  var pile = Pile<Text>(Window(4, 4)), rng = random.new(1)
  pile.cover([good], edit rng)
  before = copy pile
  expect pile.cover(kinds, edit rng, 1.5) fails :bad_coverage
  expect pile.cover(kinds, edit rng, 1.0) fails :bad_angles(1)

  kinds[1].sizes = backward
  expect pile.cover(kinds, edit rng, 1.0) fails :bad_sizes(1)
  expect pile == before
}
