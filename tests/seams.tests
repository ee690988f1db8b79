// Checks that a tile has no seam, so that nothing shows where it was cut.

import random

import fallen { Pile, Window, Wrap }
import ./helpers/pictures { pixels_where }
import ./models/copies { Shape, random_shape }

fn pile_of(shapes: [Shape], window: Window, wrap: Wrap) -> Pile<Int> {
  var pile = Pile<Int>(window, wrap)
  for number, shape in shapes { pile.place(shape.outline(), shape.placement(), number) }
  pile
}

fn fragment_areas(pile: Pile<Int>) -> List<List<Int>> {
  pile.layers.map(layer => layer.fragments.map(fragment => fragment.area()).sorted())
}

test "moving every shape by whole pixels only rolls the picture, swept or not" (seed: u32) {
  var rng = random.new(seed)
  wrap = each(Wrap.across, Wrap.down, Wrap.both)
  window = Window(rng.between(1, 14), rng.between(1, 10))
  dx = if wrap.is_across { rng.between(-40, 40) } else { 0 }
  dy = if wrap.is_down { rng.between(-40, 40) } else { 0 }
  shapes = List.filled_by(rng.below(12), _ => random_shape(edit rng, window, wrap))
  moved = shapes.map(shape => Shape { ..shape, x: shape.x + 2 * dx, y: shape.y + 2 * dy })

  var pile = pile_of(shapes, window, wrap), rolled = pile_of(moved, window, wrap)
  if each(false, true) {
    least = rng.between(2, 12)
    expect rolled.sweep(least) == pile.sweep(least)
  }

  for (y, x) in pixels_where(window, (_, _) => true) {
    expect rolled.owner(x + dx, y + dy) == pile.owner(x, y)
  }

  expect rolled.covers() == pile.covers() and fragment_areas(rolled) == fragment_areas(pile)
  expect (rolled.hidden_count, rolled.missed_count) == (pile.hidden_count, pile.missed_count)
}
