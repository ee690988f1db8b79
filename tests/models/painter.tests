// A model of a pile, which paints every shape in full from the bottom up. Pixels are (y, x).

import fallen { Cover, Pile, Window, Wrap }
import ../helpers/pictures { pixels_of, pixels_where }

// A shape's number is its position in `footprints`, where the topmost comes first.
pub data Painting {
  footprints: List<List<(Int, Int)>>,
  // The shape that's on top of each pixel.
  canvas: Map<(Int, Int), Int>,
  // The shapes that show, in order. They should be the pile's layers.
  showing: List<Int>,
}

pub fn paint(footprints: [List<(Int, Int)>]) -> Painting {
  var canvas = Map<(Int, Int), Int>()
  for number, footprint in reverse footprints {
    for pixel in footprint { canvas[pixel] = number }
  }

  showing = Set.of(canvas.values()).keys().sorted()
  Painting { footprints: copy footprints, canvas, showing }
}

// Compares all that a pile says of its pixels with a painting of its shapes.
pub fn expect_as_painted(pile: Pile<Int>, painting: Painting) {
  expect pile.layers.size == painting.showing.size
  expect_owners(pile, painting)
  expect_fragments(pile, painting)
  expect_covers(pile, painting)
}

fn expect_owners(pile: Pile<Int>, painting: Painting) {
  Painting { canvas, showing, .. } = painting
  (window, owners) = (pile.window(), pile.owners())
  expect owners.size == window.area()
  for (y, x) in pixels_where(window, (_, _) => true) {
    expect pile.owner(x, y).map(i => showing[i]) == canvas.get((y, x))
    expect owners[y * window.width + x] == pile.owner(x, y)
  }

  expect pile.covered_area() == canvas.size
  expect pixels_of(pile.uncovered()) == pixels_where(window, (x, y) => not canvas.has((y, x)))
}

fn expect_fragments(pile: Pile<Int>, painting: Painting) {
  for index, layer in pile.layers {
    number = painting.showing[index]
    shown = painting.footprints[number].filter(pixel => painting.canvas.get(pixel) == number)
    expect layer.fragments.map(fragment => pixels_of(fragment.spans))
      == connected_pieces(shown, pile.window(), pile.wrap)
    expect layer.visible_area() == shown.size
  }
}

fn expect_covers(pile: Pile<Int>, painting: Painting) {
  var all = List<Cover>()
  for below, layer in pile.layers {
    footprint = painting.footprints[painting.showing[below]]
    covers = List.filled_by(below, above => {
      area = footprint.count(pixel => painting.canvas.get(pixel) == painting.showing[above])
      Cover { above: u32(above), below: u32(below), area }
    })

    seen = covers.filter(cover => cover.area > 0)
    expect layer.covered_by == seen
    expect layer.visible_area() + seen.sum(cover => cover.area) == footprint.size
    all.extend(seen)
  }

  expect pile.covers() == all
}

// This floods outward from each pixel that's in no piece yet.
pub fn connected_pieces(
  pixels: [(Int, Int)],
  window: Window,
  wrap: Wrap,
) -> List<List<(Int, Int)>> {
  var left = Set.of(pixels), pieces = List<List<(Int, Int)>>()
  for first in pixels {
    var piece = List<(Int, Int)>(), waiting: List<(Int, Int)> = [first]
    while waiting.pop() is some((y, x)) {
      if not left.swap_remove((y, x)) { continue }
      piece.push((y, x))
      waiting.extend([(y - 1, x), (y + 1, x), (y, x - 1), (y, x + 1)])
      if wrap is :across | :both and (x == 0 or x == window.width - 1) {
        waiting.push((y, window.width - 1 - x))
      }

      if wrap is :down | :both and (y == 0 or y == window.height - 1) {
        waiting.push((window.height - 1 - y, x))
      }
    }

    if not piece.is_empty() { pieces.push(piece.sorted()) }
  }

  pieces
}
