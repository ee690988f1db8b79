// Covers and sweeps windows of a real size, and compares each with what a painter makes of its
// layers.

import random

import fallen { Kind, Outline, Pile, Sizes, Window, Wrap }

fn check(window: Window, wrap: Wrap = :neither) {
  arrow = Outline.polygon([(1.0, 0.0), (-0.8, 0.7), (-0.3, 0.0), (-0.8, -0.7)])
  sizes = Sizes { smallest: 4.0, largest: 300.0, falloff: 3.0 }
  kinds = [arrow, Outline.disc()].map(outline => Kind { outline, payload: true, sizes })
  var pile = Pile<Bool>(window, wrap), rng = random.new(1)
  pile.cover(kinds, edit rng)
  check_covered(pile)

  specks = pile.layers.count(layer => layer.visible_area() < 10)
  if specks == 0 or pile.sweep(10) != specks { panic("a sweep didn't remove just the specks") }
  if pile.sweep(10) != 0 { panic("a speck is left") }
  check_painted(pile)

  pile.cover(kinds, edit rng)
  check_covered(pile)
}

fn check_painted(pile: Pile<Bool>) {
  (window, wrap) = (pile.window(), pile.wrap)
  var painted: List<u32?> = List.filled(window.area(), none)
  for index, layer in reverse pile.layers {
    footprint = layer.outline.footprint(layer.placement, window, wrap)
    for span in footprint {
      row = span.y * window.width
      painted[row + span.start..row + span.end].fill(u32(index))
    }

    accounted = layer.visible_area() + layer.covered_by.sum(cover => cover.area)
    if accounted != footprint.sum(span => span.size()) { panic("a layer's areas don't add up") }
  }

  if painted != pile.owners() { panic("a pixel doesn't belong to its topmost shape") }
}

fn check_covered(pile: Pile<Bool>) {
  check_painted(pile)
  window = pile.window()
  for y in 0..window.height {
    for x in 0..window.width {
      index = pile.owner(x, y) else panic("some ground still shows")
      point = pile.to_outline(index, x, y) else panic("a pixel isn't on its owner's outline")
      if point.x.hypot(point.y) > pile.layers[index].outline.reach + 1e-9 {
        panic("a pixel's place came from the wrong copy")
      }
    }
  }
}

fn main() {
  check(Window(3840, 2160))
  check(Window(100_000, 8))
  check(Window(8, 100_000))
  check(Window(3840, 2160), :both)
  check(Window(100_000, 8), :across)
  check(Window(8, 100_000), :down)
}
