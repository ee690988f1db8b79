// Checks the owners, fragments and covers that come of placing shapes beneath each other.

import math { tau }
import random

import fallen { Cover, Outcome, Outline, Pile, Placement, Window, Wrap }
import ./helpers/pictures { picture, pixels_of, pixels_where }
import ./helpers/shapes { box, origin }
import ./models/painter { connected_pieces, expect_as_painted, paint }

test "a new shape goes beneath the others" {
  var pile = Pile<Text>(Window(4, 3))
  expect pile.place(box(0, 0, 2, 2), origin, "a") == :kept(0)
  expect pile.place(box(1, 1, 4, 3), origin, "b") == :kept(1)
  expect picture(pile) == "aa.. aabb .bbb"
  expect pile.coverage() == 0.75
}

test "a shape that's crossed by another shows in two fragments" {
  var pile = Pile<Text>(Window(4, 2))
  pile.place(box(1, 0, 2, 2), origin, "a")
  pile.place(box(0, 0, 4, 2), origin, "b")
  expect picture(pile) == "babb babb"
  expect pile.layers[1].fragments.map(fragment => fragment.area()) == [2, 4]
}

test "pixels that meet only at a corner are in different fragments" {
  var pile = Pile<Text>(Window(2, 2))
  pile.place(box(0, 0, 1, 1), origin, "a")
  pile.place(box(1, 1, 2, 2), origin, "b")
  pile.place(box(0, 0, 2, 2), origin, "c")
  expect picture(pile) == "ac cb"
  expect pile.layers[2].fragments.size == 2
}

test "arms that join lower down are one fragment" {
  var pile = Pile<Text>(Window(5, 3))
  pile.place(box(1, 0, 2, 2), origin, "a")
  pile.place(box(3, 0, 4, 1), origin, "b")
  pile.place(box(0, 0, 5, 3), origin, "c")
  expect picture(pile) == "cacbc caccc ccccc"
  expect pile.layers[2].fragments.size == 1
}

test "a shape is covered by those that are seen over it, and not by a neighbor or a buried part" {
  var pile = Pile<Text>(Window(6, 1))
  pile.place(box(1, 0, 3, 1), origin, "a")
  pile.place(box(0, 0, 3, 1), origin, "b")
  pile.place(box(5, 0, 6, 1), origin, "c")
  pile.place(box(2, 0, 5, 1), origin, "d")
  expect picture(pile) == "baaddc"
  expect pile.covers()
    == [Cover { above: 0, below: 1, area: 2 }, Cover { above: 0, below: 3, area: 1 }]
}

test "shapes that can't be seen are counted and discarded" {
  var pile = Pile<Text>(Window(3, 1))
  pile.place(box(0, 0, 1, 1), origin, "a")
  pile.place(box(1, 0, 2, 1), origin, "b")
  expect pile.place(box(-5, 0, 2, 9), origin, "under both") == :hidden
  expect pile.place(box(3, 0, 4, 1), origin, "outside") == :missed
  expect pile.place(box(0, 0, 1, 1), Placement { x: 2.0, y: 0.0, size: 0.4 }, "speck") == :missed
  expect pile.place(box(0, 0, 3, 1), origin, "c") == :kept(2)
  expect pile.place(box(0, 0, 3, 1), origin, "too late") == :hidden
  expect (picture(pile), pile.hidden_count, pile.missed_count) == ("abc", 2, 2)
}

test "a pixel outside the window has no owner" {
  var pile = Pile<Text>(Window(2, 2))
  pile.place(box(-9, -9, 9, 9), origin, "a")
  (x, y) = each((-1, 1), (2, 0), (0, -1), (0, 2), (Int.min_value(), Int.max_value()))
  expect pile.owner(x, y) is none
}

// A random pile, whose payloads are the shapes' positions in `footprints`.
data Scene { pile: Pile<Int>, footprints: List<List<(Int, Int)>>, outcomes: List<Outcome> }

// The polygons cross themselves, so they have holes and thin parts.
fn random_scene(seed: u32, wrap: Wrap) -> Scene {
  var rng = random.new(seed)
  window = Window(rng.between(1, 16), rng.between(1, 10))
  var scene = Scene { pile: Pile<Int>(window, wrap), footprints: [], outcomes: [] }
  shrink = F64(min(window.width, window.height)) / 6.5  // This keeps shapes within a tile's limit.
  for number in 0..rng.below(30) {
    corners = List.filled_by(rng.between(3, 8), _ => (rng.normal(), rng.normal()))
    outline = Outline.polygon(corners)
    placement = Placement {
      x: F64(window.width + 4) * rng.float() - 2.0,
      y: F64(window.height + 4) * rng.float() - 2.0,
      size: (0.5 + 6.0 * rng.float()) * if wrap is :neither { 1.0 } else { shrink / outline.reach },
      angle: tau * rng.float(),
    }

    scene.footprints.push(pixels_of(outline.footprint(placement, window, wrap)))
    scene.outcomes.push(scene.pile.place(outline, placement, number))
  }

  scene
}

test "a pile's owners, fragments and covers are those that a painter would leave" (seed: u32) {
  Scene { pile, footprints, .. } = random_scene(seed, each(Wrap.all))
  expect_as_painted(pile, paint(footprints))
}

test "a shape is kept exactly if a painter would leave some of it showing" (seed: u32) {
  Scene { pile, footprints, outcomes } = random_scene(seed, each(Wrap.all))
  showing = paint(footprints).showing
  expect pile.layers.map(layer => layer.payload) == showing
  for number, outcome in outcomes {
    expect outcome == match showing.find(number) {
      some(index) => :kept(u32(index))
      none => if footprints[number].is_empty() { :missed } else { :hidden }
    }
  }

  expect pile.hidden_count == outcomes.count(outcome => outcome is :hidden)
  expect pile.missed_count == outcomes.count(outcome => outcome is :missed)
}

test "a sheet under scattered specks splits into the pieces of their maze" (seed: u32) {
  var rng = random.new(seed), pile = Pile<Int>(Window(14, 14), each(Wrap.all))
  for (y, x) in pixels_where(pile.window(), (_, _) => true) {
    if rng.chance(0.38) {
      pile.place(box(0, 0, 1, 1), Placement { x: F64(x), y: F64(y) }, 0)
    }
  }

  maze = pixels_of(pile.uncovered())
  middle = Placement { x: 7.0, y: 7.0 }
  :kept(sheet) = pile.place(box(-7, -7, 7, 7), middle, 1) else panic("the specks left no room")
  pieces = pile.layers[sheet].fragments.map(fragment => pixels_of(fragment.spans))
  expect pieces == connected_pieces(maze, pile.window(), pile.wrap)
}
