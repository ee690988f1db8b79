// Sweeps the specks out of a pile, by placing the other layers again on bare ground.

part of pile

// Removes the specks, which are the layers that show fewer than `least` pixels when it's called,
// and returns how many there were. The other layers keep their order, and are numbered from 0
// again.
//
// A speck's pixel goes to the topmost of those that's over it, or back to bare ground if none is.
pub fn Pile.sweep(edit self, least: Int) -> ignorable Int {
  spec others = (old @layers).filter(layer => total_area(layer.fragments) >= least)
  claim @layers.size == others.size and result == old @layers.size - others.size
  claim every index, layer in others { @layers[index].grew_from(layer) }
  claim @window() == (old self).window() and @wrap == old @wrap
  claim @hidden_count == old @hidden_count and @missed_count == old @missed_count
  claim if least <= 1 { result == 0 }
  claim if result == 0 { identical(self, old self) }

  // No speck is left, so the same sweep again removes nothing.
  claim every layer in @layers { total_area(layer.fragments) >= least }

  prove every layer in @layers { total_area(layer.fragments) >= 1 }

  specks = @layers.count(layer => layer.visible_area() < least)
  if specks == 0 { return 0 }

  // Placing the others afresh mends their fragments and covers wherever a speck lay on them.
  spec tiling = @tiling()
  prove are_stacked(@layers, tiling)
  var staying = replace(edit @layers, [])
  staying.retain(layer => layer.visible_area() >= least)
  prove identical(staying, others)
  prove are_stacked(others, tiling)
  @traces.clear()
  @ground.clear()
  @restack(staying)
  specks
}

// Fills an empty pile with layers from an earlier one, each of which shows at least what it did.
fn Pile.restack(edit self, take layers: List<Layer<T>>) {
  proved require @layers.is_empty() and are_stacked(layers, @tiling())
  claim @layers.size == (old layers).size and @tiling() == (old self).tiling()
  claim @hidden_count == old @hidden_count and @missed_count == old @missed_count
  claim every index, layer in old layers { @layers[index].grew_from(layer) }

  for done, layer in take layers {
    invariant @layers.size == done and @tiling() == (old self).tiling()
    invariant every index in 0..done { @layers[index].grew_from((old layers)[index]) }

    // No higher layer is over the pixels that this one showed, so they're still bare.
    prove every x: Int, y: Int {
      if shows(layer.fragments, x, y) { @ground.owner(x, y) is none }
    } by {
      if @ground.owner(x, y) is some(owner) {
        prove @layers[owner].grew_from((old layers)[owner])
        prove (old layers)[owner].is_over_in(@tiling(), x, y)
      }
    }

    @place_again(layer)
  }
}

// Slips a layer from an earlier pile beneath this one, in which the pixels that it showed are bare.
fn Pile.place_again(edit self, layer: Layer<T>) {
  proved require layer.is_sound(@tiling())
  proved require every x: Int, y: Int {
    not shows(layer.fragments, x, y) or @ground.owner(x, y) is none
  }

  claim @extends(old self) and @layers.size == old @layers.size + 1
  claim @hidden_count == old @hidden_count and @missed_count == old @missed_count
  claim @layers[old @layers.size].grew_from(layer)

  spec tiling = @tiling()
  outcome = @place(layer.outline, layer.placement, layer.payload) catch _ {
    panic("a shape that was placed once was refused the second time")
  }

  prove every x: Int, y: Int {
    if shows(layer.fragments, x, y) { outcome is :kept(index) and @ground.owner(x, y) == index }
  } by {
    prove has_pixel(layer.outline.footprint(layer.placement, @window(), @wrap), x, y)
  }

  spec added = @layers[old @layers.size]
  prove every x: Int, y: Int {
    not shows(layer.fragments, x, y) or shows(added.fragments, x, y)
  }

  proof fragments.area_grows(layer.fragments, added.fragments, tiling)
}

// Says that a layer is the same shape as an earlier one, and shows every pixel that it did.
spec fn Layer.grew_from(self, earlier: Layer<T>) -> Bool {
  identical((@outline, @placement, @payload), (earlier.outline, earlier.placement, earlier.payload))
    and total_area(@fragments) >= total_area(earlier.fragments)
    and every x: Int, y: Int {
      not shows(earlier.fragments, x, y) or shows(@fragments, x, y)
    }
}
