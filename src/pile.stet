// A heap of shapes that grows downward.

part sweep, proofs/pile, proofs/sweep

import random { Rng }

import ./copies { Copies, Drawing, Trace }
import ./covers { Cover, are_topmost_first, area_owned, is_seen_in, names }
import ./fragments { Fragment, are_apart, are_connected, shows, total_area }
import ./geometry { Placement, Point }
import ./ground { Ground }
import ./outline { Outline }
import ./pixels { Span, Window, are_in_reading_order, has_pixel }
import ./problem { Problem }
import ./rain { Kind, Rain, falls_within, has_size_and_angle_in }
import ./tiling { Tiling, Wrap }

// A shape that can be seen, at least in part.
pub data Layer<T: Owned> {
  payload: T,
  outline: Outline,
  placement: Placement,
  // The pixels that it owns, in the order of each piece's first pixel.
  fragments: List<Fragment>,
  // The layers that are seen over the rest of it, topmost first.
  covered_by: List<Cover>,
}

pub fn Layer.visible_area(self) -> Int {
  claim result == total_area(@fragments)

  @fragments.sum(fragment => fragment.area())
}

spec fn Layer.copies(self, tiling: Tiling) -> Copies {
  Copies { outline: @outline, placement: @placement, tiling }
}

// This leaves aside any copies, which `is_over_in` allows for.
pub spec fn Layer.is_over(self, x: Int, y: Int) -> Bool { @outline.is_over(@placement, x, y) }

spec fn Layer.is_over_in(self, tiling: Tiling, x: Int, y: Int) -> Bool {
  @copies(tiling).are_over(x, y)
}

spec fn Layer.is_traced(self, tiling: Tiling, trace: Trace) -> Bool {
  trace.is_in_order() and every x: Int, y: Int {
    not shows(@fragments, x, y) or @copies(tiling).are_traced(trace, x, y)
  }
}

// What became of a shape. A kept one comes with its index among the layers.
pub type Outcome = kept(u32) | hidden | missed

pub type Pile<T: Owned + Copy> {
  ground: Ground,
  // The directions in which the window repeats.
  pub readonly wrap: Wrap,
  // The first layer is the topmost.
  pub readonly layers: List<Layer<T>> = [],
  // There's one for each layer. They're kept apart, since callers may list a layer's fields.
  traces: List<Trace> = [],
  // The shapes that were over some pixels, all of which were already covered.
  pub readonly hidden_count: Int = 0,
  // The shapes that were over none of the window's pixels.
  pub readonly missed_count: Int = 0,
}
  // Every owner is a layer, and a layer's fragments have exactly the pixels that it owns.
  claim every x: Int, y: Int {
    if @ground.owner(x, y) is some(index) { index < @layers.size }
  }
  claim every index, layer in @layers {
    every x: Int, y: Int {
      shows(layer.fragments, x, y) == (@ground.owner(x, y) is some(owner) and owner == index)
    }
  }
  // A pixel's owner is over it, and no layer that's over it is higher up.
  claim every x: Int, y: Int {
    if @ground.owner(x, y) is some(index) {
      index < @layers.size and @layers[index].is_over_in(@tiling(), x, y)
    }
  }
  claim every index, layer in @layers {
    every x: Int, y: Int {
      if layer.is_over_in(@tiling(), x, y) { @ground.owner(x, y) is some(owner) and owner <= index }
    }
  }
  // Each fragment is connected, and touches no other, even over an edge that wraps.
  claim every layer in @layers {
    are_connected(layer.fragments, @tiling()) and are_apart(layer.fragments, @tiling())
  }
  claim every layer in @layers {
    every fragment in layer.fragments { are_in_reading_order(fragment.spans) }
  }
  // Every layer shows.
  claim every layer in @layers {
    any x: Int, y: Int { shows(layer.fragments, x, y) }
  }
  // A layer's covers name exactly the other layers that are seen over it.
  claim every index, layer in @layers {
    every above: u32 {
      names(layer.covered_by, above)
        == (above != index and is_seen_over(@ground, @tiling(), above, layer))
    }
  }
  // They're in order, with no layer named twice.
  claim every index, layer in @layers {
    are_topmost_first(layer.covered_by) and every cover in layer.covered_by { cover.below == index }
  }
  // A layer's trace is right wherever the layer shows.
  claim @traces.size == @layers.size
    and every index, layer in @layers { layer.is_traced(@tiling(), @traces[index]) }

spec fn is_seen_over<T: Owned>(
  ground: Ground,
  tiling: Tiling,
  above: u32,
  layer: Layer<T>,
) -> Bool {
  any x: Int, y: Int {
    layer.is_over_in(tiling, x, y) and ground.owner(x, y) == above
  }
}

pub fn Pile.new(window: Window, wrap: Wrap = :neither) -> Pile<T> {
  claim result.window() == window and result.wrap == wrap and result.layers.is_empty()
  claim result.hidden_count == 0 and result.missed_count == 0
  claim every x: Int, y: Int { result.owner(x, y) is none }

  Pile { ground: Ground(window), wrap }
}

pub fn Pile.window(self) -> Window { @ground.window }

// This isn't a field, since the ground has the window, and callers read the field `wrap`.
fn Pile.tiling(self) -> Tiling { Tiling { window: @ground.window, wrap: @wrap } }

// Returns the index of the layer that's seen at a pixel, or none if the pixel is uncovered. A pixel
// beyond an edge that wraps has the owner of the one that it repeats, and beyond any other has
// none.
pub fn Pile.owner(self, x: Int, y: Int) -> u32? {
  claim result == @ground.owner(@tiling().pixel(x, y).0, @tiling().pixel(x, y).1)

  (column, row) = @tiling().pixel(x, y)
  @ground.owner(column, row)
}

// Returns where a pixel is on a layer's outline, hidden or not, as for looking up a texture. It
// answers from the copy that's over the pixel, or from the highest and then leftmost of several,
// and returns none if there's none. Pixels beyond an edge are treated as they are by `owner`.
pub fn Pile.to_outline(self, index: Int, x: Int, y: Int) -> Point? {
  require 0 <= index < @layers.size
  spec shape = @layers[index]
  spec pixel = @tiling().pixel(x, y)
  claim (result is not none) == shape.is_over_in(@tiling(), pixel.0, pixel.1)
  claim if @owner(x, y) is some(owner) and owner == index { result is not none }
  claim if result is some(point) {
    shape.copies(@tiling()).is_on_first_copy(point, pixel.0, pixel.1)
  }

  // An owner's answer never means drawing its outline, or working out where the corners land.
  claim if @owner(x, y) is some(owner) and owner == index {
    Outline.spans_in never called and Placement.to_window never called
  }

  tiling = @tiling()
  (column, row) = tiling.pixel(x, y)
  if not (0 <= column < tiling.window.width and 0 <= row < tiling.window.height) { return none }

  layer = @layers[index]
  layer_copies = Copies { outline: layer.outline, placement: layer.placement, tiling }
  if @ground.owner(column, row) is some(owner) and owner == index {
    layer_copies.find_traced_point(@traces[index], column, row)
  } else {
    layer_copies.find_point(column, row)
  }
}

// Returns the whole map of owners, in which pixel (x, y) is at `y * width + x`.
pub fn Pile.owners(self) -> List<u32?> {
  claim @ground.is_mapped_by(result)

  @ground.owners()
}

// Returns the ground that still shows, in reading order.
pub fn Pile.uncovered(self) -> List<Span> {
  claim are_in_reading_order(result)
  claim every x: Int, y: Int {
    has_pixel(result, x, y) == (@window().has(x, y) and @owner(x, y) is none)
  }

  @ground.uncovered()
}

// Returns the record of which layers cover which, in order of `below` and then of `above`.
pub fn Pile.covers(self) -> List<Cover> { @layers.flat_map(layer => layer.covered_by) }

pub fn Pile.covered_area(self) -> Int {
  claim result == range_list(0, @window().height).sum(y => {
    range_list(0, @window().width).count(x => @owner(x, y) is not none)
  })

  @ground.covered_area
}

// Returns the share of the window that's covered, from 0 to 1.
pub fn Pile.coverage(self) -> F64 {
  claim not result.is_nan()

  // Rounding never hides a bare pixel, even in the largest window.
  claim if result >= 1.0 { @covered_area() >= @window().width * @window().height }

  F64(@ground.covered_area) / F64(@ground.window.area())
}

// Slips one shape beneath all those that are already there.
pub fn Pile.place(
  edit self,
  outline: Outline,
  placement: Placement,
  payload: T,
) -> ignorable Outcome fails Problem {
  claim @extends(old self)
  claim succeeds
    == (outline.allows(placement) and outline.fits_tile(placement.size, @window(), @wrap))
  claim if fails { identical(self, old self) }

  // The shape gets the pixels under it that nobody had, and is kept exactly if there are any.
  claim if succeeds {
    spec under = outline.footprint(placement, @window(), @wrap)
    every x: Int, y: Int {
      spec pixel = @tiling().pixel(x, y)
      if has_pixel(under, pixel.0, pixel.1) and (old self).owner(x, y) is none {
        result is :kept(index) and @owner(x, y) == index
      } else {
        @owner(x, y) == (old self).owner(x, y)
      }
    }
  }

  claim if succeeds {
    (result is :missed) == outline.footprint(placement, @window(), @wrap).is_empty()
  }

  claim if succeeds and result is :kept(index) {
    index == old @layers.size and any x: Int, y: Int { @owner(x, y) == index }
  }

  claim if succeeds and result is :kept(index) {
    spec layer = @layers[index]
    identical((layer.outline, layer.placement, layer.payload), (outline, placement, payload))
  }

  // Each cover's area is the number of pixels under the shape that its layer owns.
  claim if succeeds and result is :kept(index) {
    spec under = outline.footprint(placement, @window(), @wrap)
    every cover in @layers[index].covered_by {
      cover.area == area_owned(@ground, under, cover.above)
    }
  }

  // It's covered by exactly the layers that owned some pixel under it.
  claim if succeeds and result is :kept(index) {
    spec under = outline.footprint(placement, @window(), @wrap)
    every above: u32 {
      names(@layers[index].covered_by, above) == is_seen_in(old @ground, under, above)
    }
  }

  claim if succeeds {
    @layers.size == old @layers.size + Int(result is :kept(_))
      and @hidden_count == old @hidden_count + Int(result is :hidden)
      and @missed_count == old @missed_count + Int(result is :missed)
  }

  tiling = @tiling()
  Drawing { footprint, trace } = Copies { outline, placement, tiling }.draw()
  prove identical(footprint, outline.footprint(placement, @window(), @wrap))
  if footprint.is_empty() {
    @missed_count += 1
    return :missed
  }

  index = u32(@layers.size)
  visible = @ground.slip_under(footprint, index)
  if visible.is_empty() {
    @hidden_count += 1
    return :hidden
  }

  prove every span in visible { @ground.window.holds(span) } by {
    prove has_pixel(visible, span.start, span.y) and has_pixel(visible, span.end - 1, span.y)
  }

  covered_by = covers.over(@ground, footprint, index)
  @traces.push(trace.narrowed_to(visible, tiling.window))
  @layers.push(Layer {
    payload,
    outline,
    placement,
    fragments: fragments.split(visible, tiling),
    covered_by,
  })

  spec added = @layers[index]
  prove every above: u32 {
    is_seen_in(@ground, footprint, above) == is_seen_over(@ground, tiling, above, added)
  } by {
    seen_in_footprint(@ground, tiling, footprint, added, above)
  }

  prove every layer in old @layers {
    every above: u32 {
      is_seen_over(@ground, tiling, above, layer) == is_seen_over(old @ground, tiling, above, layer)
    }
  } by {
    // Every pixel under an earlier layer had an owner already.
    prove every x: Int, y: Int {
      not layer.is_over_in(tiling, x, y) or @ground.owner(x, y) == (old @ground).owner(x, y)
    }
  }

  // Its first visible pixel shows that a kept shape owns one.
  prove has_pixel(visible, visible[0].start, visible[0].y)
  prove @owner(visible[0].start, visible[0].y) == index
  :kept(index)
}

// Slips random shapes beneath the pile until at least the share `coverage` of the window is
// covered.
//
// If that takes more than `max_drops` shapes, it fails with `out_of_drops` and leaves those that
// fell in the pile. Any other failure changes nothing.
pub fn Pile.cover(
  edit self,
  kinds: [Kind<T>],
  edit rng: Rng,
  coverage: F64 = 1.0,
  max_drops: Size? = none,
) fails Problem {
  claim @extends(old self)
  claim if succeeds { @coverage() >= coverage }
  claim if succeeds and coverage == 1.0 {
    every x: Int, y: Int { not @window().has(x, y) or @owner(x, y) is not none }
  }

  claim if (old self).coverage() >= coverage { identical(self, old self) }
  claim (fails :bad_coverage) == not (0.0 <= coverage <= 1.0)
  claim if Pile.place.calls.size == 0 { identical(self, old self) }

  // A shape only falls while too little is covered, and it's placed just as it was drawn.
  claim before Pile<T>.place(pile, _, _, _) { pile.coverage() < coverage }
  claim before Pile<T>.place(_, outline, placement, payload) {
    last Rain.next returned drawn
      and 0 <= drawn.kind < kinds.size
      and identical(placement, drawn.placement)
      and identical((outline, payload), (kinds[drawn.kind].outline, kinds[drawn.kind].payload))
  }

  claim before Pile<T>.place(_, outline, placement, payload) {
    any kind in kinds {
      kind.weight > 0.0
        and identical((outline, payload), (kind.outline, kind.payload))
        and has_size_and_angle_in(placement, kind.sizes, kind.angles)
    }
  }

  claim before Pile<T>.place(pile, _, placement, _) { falls_within(placement, pile.tiling()) }

  // Every shape that falls is kept or counted.
  claim if succeeds or fails :out_of_drops {
    @layers.size + @hidden_count + @missed_count
      == old (@layers.size + @hidden_count + @missed_count) + Pile.place.calls.size
  }

  claim Pile.place.calls.size == Rain.next.calls.size
  claim if max_drops is some(limit) { Pile.place.calls.size <= limit }
  claim if fails :out_of_drops {
    Pile.place.calls.size == max_drops and @coverage() < coverage
  }

  if not (0.0 <= coverage <= 1.0) { fail :bad_coverage }
  rain = Rain(kinds, @tiling())
  var drops = 0
  while @coverage() < coverage {
    // Each drop only adds to the pile.
    invariant @extends(old self)

    if drops == max_drops { fail :out_of_drops }
    drop = rain.next(edit rng)
    kind = kinds[drop.kind]
    @place(kind.outline, drop.placement, kind.payload)
    drops += 1
  }

  // The loop's test settles this, since neither side is NaN.
  prove @coverage() >= coverage
  proof ground.full_is_owned(@ground)
}

// Says that every pixel that had an owner in an earlier pile still has it, and that the earlier
// layers are as they were.
pub spec fn Pile.extends(self, earlier: Pile<T>) -> Bool {
  @window() == earlier.window()
    and @wrap == earlier.wrap
    and (every x: Int, y: Int {
      earlier.owner(x, y) is none or @owner(x, y) == earlier.owner(x, y)
    })
    and @layers.size >= earlier.layers.size
    and every index, layer in earlier.layers { identical(@layers[index], layer) }
}
