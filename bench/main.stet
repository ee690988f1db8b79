// Times the covering and sweeping of a 4K window with several sorts of shape, with and without
// wrapping.

import math { tau }
import random

import fallen { Kind, Outline, Pile, Sizes, Window, Wrap }

fn star(points: Int) -> Outline {
  Outline.polygon(List.filled_by(2 * points, i => {
    angle = tau * F64(i) / F64(2 * points)
    radius = if i % 2 == 0 { 1.0 } else { 0.6 }
    (radius * angle.cos(), radius * angle.sin())
  }))
}

fn time(title: Str, outline: Outline, sizes: Sizes, coverage: F64 = 1.0) {
  for wrap in [Wrap.neither, Wrap.both] {
    start = Clock.monotonic()
    var pile = Pile<u8>(Window(3840, 2160), wrap), rng = random.new(1)
    pile.cover([Kind { outline, payload: 0, sizes }], edit rng, coverage)
    elapsed = Clock.monotonic() - start
    counts = "{pile.layers.size} kept and {pile.hidden_count} hidden"
    Console.print("{title}, wrapping {wrap.name}: {counts} in {elapsed}")

    // Removing the fewest layers leaves the most to place again.
    least = 1 + (pile.layers.map(layer => layer.visible_area()).min() else 0)
    sweep_start = Clock.monotonic()
    specks = pile.sweep(least)
    Console.print("  {specks} swept out in {Clock.monotonic() - sweep_start}")
  }
}

fn main() {
  time("discs of 2 to 500", Outline.disc(), Sizes { smallest: 2.0, largest: 500.0, falloff: 3.0 })
  time("stars of 4 to 500", star(5), Sizes { smallest: 4.0, largest: 500.0, falloff: 3.0 })
  time("burrs of 20 to 60", star(32), Sizes { smallest: 20.0, largest: 60.0 })
  time("stars of 3 to 6", star(5), Sizes { smallest: 3.0, largest: 6.0 })
  time("stars of 3 to 6, to half", star(5), Sizes { smallest: 3.0, largest: 6.0 }, 0.5)
  time("stars of 3 to 6, to 1%", star(5), Sizes { smallest: 3.0, largest: 6.0 }, 0.01)
  time("discs of 300 to 900", Outline.disc(), Sizes { smallest: 300.0, largest: 900.0 })
}
