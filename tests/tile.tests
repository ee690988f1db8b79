// Checks that a shape that crosses a wrapping edge is still one shape.

import fallen { Cover, Outline, Pile, Placement, Point, Window, Wrap }
import ./helpers/pictures { picture, pixels_of }
import ./helpers/shapes { box, box_ring, origin }

const window = Window(8, 6)
const middle = Placement { x: 4.0, y: 3.0 }

// Lists each fragment's pixels as (x, y).
fn pieces(pile: Pile<Text>, index: Int) -> List<List<(Int, Int)>> {
  pile.layers[index].fragments.map(piece => pixels_of(piece.spans).map(((y, x)) => (x, y)))
}

fn square_on_corner(wrap: Wrap) -> Pile<Text> {
  var pile = Pile<Text>(window, wrap)
  pile.place(box(-1, -1, 1, 1), origin, "a")
  pile
}

test "a square on a corner is one fragment, on each side of the edges that wrap" {
  expect pieces(square_on_corner(:both), 0) == [[(0, 0), (7, 0), (0, 5), (7, 5)]]
  expect pieces(square_on_corner(:across), 0) == [[(0, 0), (7, 0)]]
  expect pieces(square_on_corner(:down), 0) == [[(0, 0), (0, 5)]]
  expect pieces(square_on_corner(:neither), 0) == [[(0, 0)]]
  expect square_on_corner(each(Wrap.all)).layers.size == 1
  expect Pile<Text>(window).wrap == :neither
}

test "a pixel beyond an edge has an owner only if that edge wraps" {
  (both, across, down) =
    (square_on_corner(:both), square_on_corner(:across), square_on_corner(:down))
  expect both.owner(-1, -1) == 0 and both.owner(8, 6) == 0 and both.owner(9, 6) is none
  expect across.owner(-1, 0) == 0 and across.owner(-1, -1) is none
  expect down.owner(0, -1) == 0 and down.owner(-1, -1) is none

  // These repeat columns 0 and 7, and rows 0 and 4.
  (least, most) = (Int.min_value(), Int.max_value())
  expect both.owner(least, most - 1) == 0 and both.owner(most, least) is none
}

test "a shape that's centered far away is one layer, with its placement as given and one cover" {
  var pile = square_on_corner(:both)
  expect pile.place(box(-1, -1, 1, 1), Placement { x: 8e15, y: -6e15 }, "b") == :hidden

  placement = Placement { x: 8.0, y: 6.0, size: 2.0 }
  expect pile.place(box(-1, -1, 1, 1), placement, "c") == :kept(1)
  expect pile.layers[1].placement == placement
  expect pieces(pile, 1).map(piece => piece.size) == [12]
  expect pile.covers() == [Cover { above: 0, below: 1, area: 4 }]
  expect (pile.covered_area(), pile.hidden_count, pile.missed_count) == (16, 1, 0)
}

fn bar_under_post(wrap: Wrap) -> Pile<Text> {
  var pile = Pile<Text>(window, wrap)
  pile.place(box(-1, -3, 1, 3), middle, "|")
  pile.place(box(-5, -1, 5, 1), middle, "-")
  pile
}

test "a bar that overlaps its own copies has no hole, and doesn't cover itself" {
  pile = bar_under_post(:across)
  expect pixels_of(box(-5, -1, 5, 1).footprint(middle, window, :across))
    == List.filled_by(16, i => (2 + i / 8, i % 8))
  expect picture(pile) == "...||... ...||... ---||--- ---||--- ...||... ...||..."
  expect pile.layers[1].fragments.size == 1
  expect pile.covers() == [Cover { above: 0, below: 1, area: 4 }]
  expect bar_under_post(:neither).layers[1].fragments.size == 2
}

test "an outline that's drawn off center comes in over the other edge" {
  outline = box(5, -1, 7, 1)
  var pile = Pile<Text>(window, :across)
  pile.place(outline, middle, "a")
  expect pieces(pile, 0) == [[(1, 2), (2, 2), (1, 3), (2, 3)]]
  expect pile.to_outline(0, 1, 2) == Point { x: 5.5, y: -0.5 } and pile.to_outline(0, 4, 2) is none
}

test "pixels that meet only at the tile's corner are in different fragments" {
  var pile = Pile<Text>(window, :both)
  pile.place(
    Outline.of_rings([box_ring(-1.0, -1.0, 0.0, 0.0), box_ring(0.0, 0.0, 1.0, 1.0)]),
    origin,
    "a",
  )
  expect pieces(pile, 0) == [[(0, 0)], [(7, 5)]]
}

test "in a tile of one pixel, a disc is missed, kept, hidden or refused" {
  disc = Outline.disc()
  var pile = Pile<Int>(Window(1, 1), :both)
  expect pile.place(disc, Placement { ..origin, size: 0.5 }, 0) == :missed
  expect pile.place(disc, origin, 1) == :kept(0)
  for (x, y) in [(0, 0), (-7, 12)] { expect pile.to_outline(0, x, y) == Point { x: 0.5, y: 0.5 } }

  expect pile.place(disc, Placement { x: 0.5, y: 0.5, size: 0.5 }, 2) == :hidden
  expect pile.place(disc, Placement { ..origin, size: 1.001 }, 3) fails :bad_placement
}
