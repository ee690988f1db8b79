// Finds each pixel's place on its owner's outline, in tiles whose shapes reach over half across.

import math { tau }
import random

import fallen { Kind, Outline, Pile, Sizes, Window, Wrap }

// It takes a small part of this. Going through the corners for each pixel takes minutes.
const time_limit = 15s

fn leaf(corners: Int) -> Outline {
  Outline.polygon(List.filled_by(corners, i => {
    a = tau * F64(i) / F64(corners)
    (a.cos(), 0.45 * a.sin() * (1.0 + 0.1 * (9.0 * a).sin()))
  }))
}

fn check_texture(pile: Pile<Bool>) {
  window = pile.window()
  start = Clock.monotonic()
  for y in 0..window.height {
    for x in 0..window.width {
      index = pile.owner(x, y) else continue
      point = pile.to_outline(index, x, y) else panic("a pixel isn't on its owner's outline")
      if point.x.abs() > 1.0 or point.y.abs() > 0.5 { panic("a place came from the wrong copy") }
    }

    if Clock.monotonic() - start > time_limit { panic("only {y} rows were done in {time_limit}") }
  }
}

fn check_leaves(side: Int, sizes: Sizes, layers: Int) {
  var pile = Pile<Bool>(Window(side, side), :both), rng = random.new(1)
  pile.cover([Kind { outline: leaf(2000), payload: true, sizes }], edit rng)
  if pile.layers.size != layers {
    panic("there are {pile.layers.size} layers, and not {layers}")
  }

  check_texture(pile)
}

// Every leaf is within a tenth of the tile's limit.
fn check_largest(window: Window, wrap: Wrap) {
  sizes = Sizes { smallest: 900.0, largest: 1000.0 }
  var pile = Pile<Bool>(window, wrap), rng = random.new(1)
  pile.cover([Kind { outline: leaf(20_000), payload: true, sizes }], edit rng)
  check_texture(pile)

  if pile.sweep(20_000) == 0 { panic("nothing was swept out") }
  check_texture(pile)
}

fn main() {
  check_leaves(4096, Sizes { smallest: 1200.0, largest: 2400.0 }, layers: 14)
  check_leaves(1024, Sizes { smallest: 750.0, largest: 1000.0 }, layers: 4)
  check_largest(Window(1000, 3000), :across)
  check_largest(Window(3000, 1000), :down)
  check_largest(Window(3000, 1000), :both)
}
