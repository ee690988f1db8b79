// Checks where pixels are on the outlines of a pile's layers.

import random

import fallen { Kind, Outline, Pile, Placement, Point, Sizes, Window, Wrap }
import ./helpers/shapes { box, origin }
import ./models/copies { random_shape }

test "a pixel's place on a bar comes from the leftmost copy that's over it" {
  middle = Placement { x: 4.0, y: 3.0 }
  var pile = Pile<Text>(Window(8, 6), :across)
  pile.place(box(-1, -3, 1, 3), middle, "post")
  pile.place(box(-5, -1, 5, 1), middle, "bar")
  expect pile.to_outline(1, 0, 2) == Point { x: 4.5, y: -0.5 }
  expect pile.to_outline(1, 1, 2) == Point { x: -2.5, y: -0.5 }
  expect pile.to_outline(1, each(7, -1), 2) == Point { x: 3.5, y: -0.5 }
}

fn slanted_bar() -> Outline {
  Outline.polygon([(-5.0, -5.0), (-3.0, -5.0), (5.0, 5.0), (3.0, 5.0)])
}

test "a pixel's place on a slanted bar comes from the highest copy that's over it" {
  var pile = Pile<Text>(Window(8, 8), :both)
  pile.place(slanted_bar(), Placement { x: 4.0, y: 4.0 }, "a")
  expect pile.to_outline(0, 0, 0) == Point { x: 4.5, y: 4.5 }
  expect pile.to_outline(0, 1, 0) == Point { x: -2.5, y: -3.5 }
  expect pile.to_outline(0, 7, 0) == Point { x: 3.5, y: 4.5 }
  expect pile.owner(4, 0) is none and pile.to_outline(0, 4, 0) is none
}

test "a pixel has the same place on an outline when it's hidden, and when a sweep uncovers it" {
  place = Point { x: 4.5, y: 4.5 }
  var pile = Pile<Text>(Window(8, 8), :both)
  pile.place(box(0, 0, 1, 1), origin, "box")
  pile.place(slanted_bar(), Placement { x: 4.0, y: 4.0 }, "bar")
  expect pile.owner(0, 0) == 0 and pile.to_outline(1, 0, 0) == place

  expect pile.sweep(2) == 1
  expect pile.layers.map(layer => layer.payload) == ["bar"]
  expect pile.layers[0].fragments.map(fragment => fragment.area()) == [18]
  for (x, y) in [(0, 0), (8, -8)] {
    expect pile.owner(x, y) == 0 and pile.to_outline(0, x, y) == place
  }
}

test "a pixel's place comes from the highest and then leftmost copy that's over it" (seed: u32) {
  var rng = random.new(seed)
  wrap = each(Wrap.all)
  window = Window(rng.between(1, 7), rng.between(1, 6))
  shapes = List.filled_by(5, _ => random_shape(edit rng, window, wrap))
  var pile = Pile<Int>(window, wrap)
  for number, shape in shapes { pile.place(shape.outline(), shape.placement(), number) }
  if each(false, true) { pile.sweep(rng.between(2, 9)) }

  for index, layer in pile.layers {
    for y in -2..window.height + 2 {
      for x in -2..window.width + 2 {
        column = if wrap is :across | :both { x.floor_mod(window.width) } else { x }
        row = if wrap is :down | :both { y.floor_mod(window.height) } else { y }
        is_inside = 0 <= column < window.width and 0 <= row < window.height
        offsets = shapes[layer.payload].offsets(window, wrap, column, row)
        unit = 2.0 * layer.placement.size
        expected = offsets.first().map(((dx, dy)) => Point { x: F64(dx) / unit, y: F64(dy) / unit })
        expect pile.to_outline(index, x, y) == if is_inside { expected } else { none }
      }
    }
  }
}

fn shards(wrap: Wrap, seed: Int) -> Pile<Int> {
  outline = Outline.polygon([(1.0, 0.0), (0.0, 0.4), (-1.0, 0.0), (0.0, -0.4)])
  var pile = Pile<Int>(Window(8, 6), wrap), rng = random.new(seed)
  pile.cover([Kind { outline, payload: 0, sizes: Sizes { smallest: 2.0, largest: 6.0 } }], edit rng)
  pile
}

test "each pixel is inside its owner's outline, even far beyond a tile's edge" (seed: u32) {
  pile = shards(:both, seed)
  for y in 0..6 {
    for x in 0..8 {
      index = try pile.owner(x, y)
      point = try pile.to_outline(index, x, y)
      expect point.x.abs() + point.y.abs() / 0.4 < 1.000001
      expect pile.to_outline(index, Int.min_value() + x, y + 6 * 10.pow(18)) == point
    }
  }
}

test "without wrapping, an owner's pixel is where its placement says" (seed: u32) {
  pile = shards(:neither, seed)
  for y in 0..6 {
    for x in 0..8 {
      index = try pile.owner(x, y)
      expect pile.to_outline(index, x, y) == pile.layers[index].placement.to_outline(x, y)
    }
  }
}
