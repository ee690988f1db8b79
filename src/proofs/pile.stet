// Two laws that follow from a pile's claims, and a lemma for placing a shape.

part of pile

// Someone who walks across a floor of tiles finds the same owners in each, and none off its side.
pub proof fn owners_repeat(pile: Pile<Int>, x: Int, y: Int, other_x: Int, other_y: Int) {
  spec window = pile.window()
  claim if pile.wrap is :across | :both and other_x == x + window.width {
    pile.owner(other_x, y) == pile.owner(x, y)
  }

  claim if pile.wrap is :down | :both and other_y == y + window.height {
    pile.owner(x, other_y) == pile.owner(x, y)
  }

  claim if pile.wrap is :neither | :down and not (0 <= x < window.width) {
    pile.owner(x, y) is none
  }

  claim if pile.wrap is :neither | :across and not (0 <= y < window.height) {
    pile.owner(x, y) is none
  }
}

// A layer's visible area, by which a sweep judges it, is the number of pixels that it owns.
pub proof fn area_is_pixels_owned(pile: Pile<Int>, index: u32) {
  require index < pile.layers.size
  claim pile.layers[index].visible_area()
    == pile.window().count((x, y) => pile.ground.owner(x, y) == index)

  spec pieces = pile.layers[index].fragments
  fragments.area_counts_pixels(pieces, pile.tiling())

  // It shows just the pixels that it owns, so neither count is more than the other.
  fragments.count_grows(
    pile.window(),
    (x, y) => shows(pieces, x, y),
    (x, y) => pile.ground.owner(x, y) == index,
  )
  fragments.count_grows(
    pile.window(),
    (x, y) => pile.ground.owner(x, y) == index,
    (x, y) => shows(pieces, x, y),
  )
}

// What's seen in a layer's footprint is what's seen over the layer.
proof fn seen_in_footprint<T: Owned>(
  ground: Ground,
  tiling: Tiling,
  footprint: [Span],
  layer: Layer<T>,
  above: u32,
) {
  require every x: Int, y: Int { has_pixel(footprint, x, y) == layer.is_over_in(tiling, x, y) }

  require every span in footprint { ground.window.holds(span) }
  claim is_seen_in(ground, footprint, above) == is_seen_over(ground, tiling, above, layer)
}
