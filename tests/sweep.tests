// Checks the sweeping out of specks.

import random

import fallen { Cover, Kind, Outline, Pile, Placement, Sizes, Span, Window, Wrap }
import ./helpers/pictures { picture, pixels_of }
import ./helpers/shapes { box, box_ring, origin }
import ./models/copies { random_shape }
import ./models/painter { Painting, expect_as_painted, paint }

// Each box is given by its left, top, right and bottom, and they're named from "a" on.
fn boxes(sides: [(Int, Int, Int, Int)], wrap: Wrap = :neither) -> Pile<Text> {
  var pile = Pile<Text>(Window(8, 6), wrap)
  for i, (left, top, right, bottom) in sides {
    pile.place(box(left, top, right, bottom), origin, "abcdefgh"[i..i + 1])
  }

  pile
}

fn four_boxes() -> Pile<Text> {
  boxes([(0, 0, 1, 1), (2, 0, 5, 3), (6, 4, 8, 6), (3, 2, 6, 4)])
}

fn areas(pile: Pile<Text>) -> List<Int> { pile.layers.map(layer => layer.visible_area()) }

test "a speck goes, a layer that shows just enough stays, and the rest are numbered again" {
  var pile = four_boxes()
  expect areas(pile) == [1, 9, 4, 4]
  expect pile.sweep(4) == 1
  expect pile.layers.map(layer => layer.payload) == ["b", "c", "d"]
  expect pile.owner(0, 0) is none and pile.owner(5, 3) == 2
  expect pile.covers() == [Cover { above: 0, below: 2, area: 2 }]
  expect pile.covered_area() == 17
  expect pile.sweep(4) == 0
}

test "a least of 1 or less changes nothing" {
  var pile = four_boxes()
  expect pile.sweep(each(Int.min_value(), -3, 0, 1)) == 0
  expect pile == four_boxes()
}

test "a sweep may leave one layer, or none" {
  var pile = four_boxes()
  expect pile.sweep(5) == 3
  expect pile.layers.map(layer => layer.payload) == ["b"] and pile.covers().is_empty()
  expect pile.sweep(each(49, Int.max_value())) == 1
  expect pile.layers.is_empty() and pile.uncovered().sum(span => span.size()) == 48
  expect pile.sweep(49) == 0 and pile == boxes([])
}

test "the counts of hidden and missed shapes stay as they are" {
  var pile = boxes([(0, 0, 4, 4), (1, 1, 5, 3), (0, 0, 2, 2), (20, 0, 22, 2)])
  expect areas(pile) == [16, 2]
  expect pile.sweep(3) == 1
  expect pile.layers.size == 1 and pile.covers().is_empty() and pile.covered_area() == 16
  expect (pile.hidden_count, pile.missed_count) == (1, 1)
}

test "a layer's fragments count together" {
  var pile = boxes([(3, 0, 5, 6), (1, 2, 7, 3)])
  expect pile.layers[1].fragments.map(fragment => fragment.area()) == [2, 2]
  expect pile.sweep(4) == 0
  expect pile.sweep(5) == 1 and areas(pile) == [12]
}

test "what shows over a wrapping edge counts too" {
  var tile = boxes([(-1, -1, 1, 1)], :both), plain = boxes([(-1, -1, 1, 1)])
  expect areas(tile) == [4] and tile.sweep(4) == 0
  expect areas(plain) == [1] and plain.sweep(4) == 1
}

test "a later shape gets the ground that a sweep bared" {
  var pile = four_boxes()
  pile.sweep(4)
  expect pile.place(box(0, 0, 8, 6), origin, "e") == :kept(3)
  expect pile.layers[3].visible_area() == 31 and pile.owner(0, 0) == 3
  expect pile.layers[3].covered_by.map(cover => (cover.above, cover.area))
    == [(0, 9), (1, 4), (2, 4)]
}

test "a speck leaves no hole in the layers under it, for a later shape to show through" {
  var pile = boxes([(2, 0, 3, 3), (0, 0, 5, 1), (0, 0, 5, 2)])
  expect picture(pile) == "bbabb... ccacc... ..a..... ........ ........ ........"
  expect pile.sweep(4) == 1
  expect picture(pile) == "bbbbb... ccccc... ........ ........ ........ ........"
  expect pile.layers.map(layer => layer.fragments.size) == [1, 1]
  expect pile.covers() == [Cover { above: 0, below: 1, area: 5 }]
  expect pile.place(box(2, 0, 3, 2), origin, "d") == :hidden
}

test "fragments that a speck parted are joined over a wrapping edge" {
  var pile = boxes([(-1, 2, 0, 3), (-3, 2, 3, 3)], :across)
  expect pile.layers[1].fragments.map(fragment => fragment.area()) == [3, 2]
  expect pile.sweep(2) == 1
  expect pile.layers[0].fragments.map(fragment => fragment.spans)
    == [[Span { y: 2, start: 0, end: 3 }, Span { y: 2, start: 5, end: 8 }]]
  expect pile.covers().is_empty()
}

test "a layer that shows around a frame and through its hole is whole once the frame is swept out" {
  frame = Outline.of_rings([box_ring(1.0, 1.0, 5.0, 5.0), box_ring(2.0, 2.0, 4.0, 4.0)])
  var pile = Pile<Text>(Window(6, 6))
  pile.place(frame, origin, "frame")
  pile.place(box(0, 0, 6, 6), origin, "box")
  expect pile.layers[0].visible_area() == 12 and pile.to_outline(0, 2, 2) is none
  expect pile.layers[1].fragments.map(fragment => fragment.area()) == [20, 4]
  expect pile.layers[1].covered_by == [Cover { above: 0, below: 1, area: 12 }]

  expect pile.sweep(13) == 1
  expect pile.layers[0].fragments.map(fragment => fragment.area()) == [36]
}

test "a speck goes even if it would have shown enough without the speck above it" {
  var pile = boxes([(0, 0, 2, 1), (0, 0, 4, 1)])
  expect pile.sweep(3) == 2 and pile.covered_area() == 0
}

test "a shape that only a speck hid doesn't come back" {
  var pile = boxes([(0, 0, 2, 1), (0, 0, 1, 1)])
  expect pile.sweep(3) == 1
  expect (pile.layers.size, pile.covered_area(), pile.hidden_count) == (0, 0, 1)
}

fn shapes_of(pile: Pile<Int>) -> List<(Int, Outline, Placement)> {
  pile.layers.map(layer => (layer.payload, layer.outline, layer.placement))
}

fn paint_layers(pile: Pile<Int>) -> Painting {
  paint(pile.layers.map(layer => {
    pixels_of(layer.outline.footprint(layer.placement, pile.window(), pile.wrap))
  }))
}

fn expect_sweep(edit pile: Pile<Int>, least: Int) {
  before = copy pile
  canvas = paint_layers(before).canvas
  staying = List
    .filled_by(before.layers.size, i => i)
    .filter(i => canvas.count((_, owner) => owner == i) >= least)

  expect pile.sweep(least) == before.layers.size - staying.size
  shapes = shapes_of(before)
  expect shapes_of(pile) == staying.map(i => shapes[i])
  expect (pile.hidden_count, pile.missed_count) == (before.hidden_count, before.missed_count)
  for (y, x), owner in canvas {
    if staying.find(owner) is some(index) { expect pile.owner(x, y) == u32(index) }
  }

  var again = copy pile
  expect again.sweep(least) == 0 and again == pile
}

test "a pile matches a painter's however it's placed on, covered and swept" (seed: u32) {
  var rng = random.new(seed)
  wrap = each(Wrap.all)
  window = Window(rng.between(2, 9), rng.between(2, 7))
  discs = Kind {
    outline: Outline.disc(),
    payload: -1,
    sizes: Sizes { smallest: 0.5, largest: 2.0 },
  }

  var pile = Pile<Int>(window, wrap)
  for number in 0..16 {
    match rng.below(6) {
      0 => pile.cover([discs], edit rng, min(1.0, 1.2 * rng.float()))
      1 | 2 => expect_sweep(edit pile, rng.between(-1, 8))
      else => {
        shape = random_shape(edit rng, window, wrap)
        pile.place(shape.outline(), shape.placement(), number)
      }
    }

    expect_as_painted(pile, paint_layers(pile))
  }
}
