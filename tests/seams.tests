// Looks for any sign of where a tile was cut.

import random

import fallen { Kind, Outline, Pile, Sizes, Window, Wrap }
import ./helpers/chance { is_likely }
import ./helpers/pictures { pixels_where }
import ./models/copies { Shape, random_shape }

fn pile_of(shapes: [Shape], window: Window, wrap: Wrap) -> Pile<Int> {
  var pile = Pile<Int>(window, wrap)
  for number, shape in shapes { pile.place(shape.outline(), shape.placement(), number) }
  pile
}

fn fragment_areas(pile: Pile<Int>) -> List<List<Int>> {
  pile.layers.map(layer => layer.fragments.map(fragment => fragment.area()).sorted())
}

test "moving every shape by whole pixels only rolls the picture, swept or not" (seed: u32) {
  var rng = random.new(seed)
  wrap = each(Wrap.across, Wrap.down, Wrap.both)
  window = Window(rng.between(1, 14), rng.between(1, 10))
  dx = if wrap.is_across { rng.between(-40, 40) } else { 0 }
  dy = if wrap.is_down { rng.between(-40, 40) } else { 0 }
  shapes = List.filled_by(rng.below(12), _ => random_shape(edit rng, window, wrap))
  moved = shapes.map(shape => Shape { ..shape, x: shape.x + 2 * dx, y: shape.y + 2 * dy })

  var pile = pile_of(shapes, window, wrap), rolled = pile_of(moved, window, wrap)
  if each(false, true) {
    least = rng.between(2, 12)
    expect rolled.sweep(least) == pile.sweep(least)
  }

  for (y, x) in pixels_where(window, (_, _) => true) {
    expect rolled.owner(x + dx, y + dy) == pile.owner(x, y)
  }

  expect rolled.covers() == pile.covers() and fragment_areas(rolled) == fragment_areas(pile)
  expect (rolled.hidden_count, rolled.missed_count) == (pile.hidden_count, pile.missed_count)
}

const trials = 6000

fn half_covered(wrap: Wrap) -> List<Pile<Int>> {
  discs = Kind { outline: Outline.disc(), payload: 0, sizes: Sizes { smallest: 2.0, largest: 6.0 } }
  List.filled_by(trials, seed => {
    var pile = Pile<Int>(Window(10, 10), wrap), rng = random.new(seed)
    pile.cover([discs], edit rng, coverage: 0.5)
    pile
  })
}

test "a half covered tile has every center inside, and is as often bare at a corner as anywhere" {
  piles = half_covered(:both)
  placements = piles.flat_map(pile => pile.layers.map(layer => layer.placement))
  expect placements.all(placement => 0.0 <= placement.x < 10.0 and 0.0 <= placement.y < 10.0)

  bare_share = 1.0 - piles.sum(pile => pile.coverage()) / F64(trials)
  for (x, y) in [(0, 0), (9, 0), (0, 9), (9, 9), (0, 5), (5, 0), (5, 5)] {
    expect is_likely(piles.count(pile => pile.owner(x, y) is none), trials, bare_share)
  }
}

// The radius has a standard deviation of 1.15, so the margin is four times that of its mean.
test "the top layer is larger on average only where shapes reach in from outside" {
  (wrap, radius) =
    each((Wrap.both, 4.0), (Wrap.across, 4.16), (Wrap.down, 4.16), (Wrap.neither, 4.3))
  total = half_covered(wrap).sum(pile => pile.layers[0].placement.size)
  expect (total / F64(trials)).is_near(radius, 0.06)
}

test "a wrapping edge gets each kind as often as the middle does" {
  shard = Outline.polygon([(1.0, 0.0), (0.2, 0.5), (0.2, -0.5)])
  kinds = [
    Kind { outline: Outline.disc(), payload: 0, sizes: Sizes { smallest: 0.5, largest: 2.0 } },
    Kind { outline: shard, payload: 1, sizes: Sizes { smallest: 2.0, largest: 5.0 } },
  ]

  // The mean areas are pi * 1.75 and 0.4 * 13, and a pixel goes to each kind in that proportion.
  disc_share = 5.4978 / (5.4978 + 5.2)
  wrap = each(Wrap.across, Wrap.down, Wrap.both)
  piles = List.filled_by(1500, seed => {
    var pile = Pile<Int>(Window(6, 5), wrap), rng = random.new(seed)
    pile.cover(kinds, edit rng)
    pile
  })

  for (x, y) in [(0, 0), (5, 4), (0, 2), (3, 0), (3, 2)] {
    discs = piles.count(pile => pile.owner(x, y).map(i => pile.layers[i].payload) == 0)
    expect is_likely(discs, piles.size, disc_share)
  }
}
